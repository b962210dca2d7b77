// A level is a valley with a story, and carrots to win there.
import ./preview { Preview }
import ./valley { Valley }

pub data Level {
  title: Text,
  story: Text,
  moral: Text,
  fewest_roads: Int,
  least_dissolved: Int,
  land: Valley,
}

pub type Carrot = delivered | quick | thrifty

pub fn Level.has_salt(self) -> Bool { @land.places.any(it => it.offers.salt > 0) }

pub fn Level.carrots(self) -> List<Carrot> {
  if @has_salt() { [:delivered, :quick, :thrifty] } else { [:delivered, :quick] }
}

pub fn Level.carrots_for(self, plan: Preview) -> List<Carrot> {
  claim result.is_empty() == not plan.end().has_filled_orders(@land)

  if not plan.end().has_filled_orders(@land) { return [] }

  var won: List<Carrot> = [:delivered]
  if plan.legs.size <= @fewest_roads { won.push(:quick) }
  if @has_salt() and plan.end().dissolved <= @least_dissolved { won.push(:thrifty) }

  won
}
