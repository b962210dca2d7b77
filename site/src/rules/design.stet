// A valley of your own is a name and a puzzle. Its targets are never saved or sent, but worked out
// when it's opened, so no save or link can give it false ones.
import bytes { Bytes }
import unicode
import ./level { Level }
import ./puzzle { Puzzle }
import ./verdict

pub const longest_name = 30

// One character can have any number of accents, so the bytes need a limit too.
pub type Name = Text where it.size <= 2000 and is_name(it)

fn is_name(text: Str) -> Bool {
  not unicode.trim(text).is_empty() and unicode.grapheme_count(text) <= longest_name
}

pub fn name_from(typed: Str) -> Name? { Name.of(unicode.trim(typed)) }

pub data Design { name: Name, puzzle: Puzzle }
Design is Bytes

pub fn Design.named(typed: Str, take puzzle: Puzzle) -> Design? {
  Design { name: try name_from(typed), puzzle }
}

// This is none if it can't be done.
pub fn Design.level(self) -> Level? {
  claim if result is some(stage) {
    stage.has_true_targets() and stage.title == @name and identical(stage.land, @puzzle.land())
  }

  claim (result is not none) == (verdict.judge(@puzzle.land()) is :possible(_, _))

  land = @puzzle.land()
  :possible(fewest_roads, least_dissolved) = verdict.judge(land) else return none
  Level {
    title: @name,
    story: "This one was made in the workshop, and Milo has checked that there's a way through.",
    moral: "A good puzzle is worth passing on.",
    fewest_roads,
    least_dissolved,
    land,
  }
}
