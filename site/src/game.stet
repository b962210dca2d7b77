// The game in the open valley: its route, what that will do, and the player's changes to it.
import ./milo
import ./rules/hint
import ./rules/level { Level }
import ./rules/route
import ./slates
import ./valleys

live traced = slates.traced_in(valleys.chosen)

// A kept valley's title comes from the shelf, so renaming has no need to touch its slate.
pub live stage = Level { ..@traced.stage, title: valleys.design?.name else @traced.stage.title }
pub live line = @traced.line
pub live can_undo = slates.can_undo(valleys.chosen)
pub live won = @stage.carrots().filter(it => slates.has_won(valleys.chosen, it))
pub live land = @stage.land
pub live plan = @traced.preview()
pub live is_solved = @plan.end().has_filled_orders(@land)
pub live has_mark = @plan.refusal() is not none

pub live is_tracing =
  not milo.is_walking and not @is_solved and not @has_mark and @line.roads.size < route.longest

// The figures on the page follow his walk. Until he sets off, they're for the end of the line.
pub live shown = milo.scene?.now else @plan.end()

pub fn can_go_to(place: Int) -> Bool { @is_tracing and @land.road(@line.end(), place) is not none }

pub fn go_to(place: Int) {
  if milo.is_walking or place == @line.end() { return }
  if @is_solved {
    milo.say(:enough)
    return
  }

  milo.reset()
  slates.change(valleys.chosen, it => it.extend(place)) catch snag {
    milo.say(match snag {
      :no_road => :no_road(place)
      :too_long => :too_long
      :past_mark => :past_mark
    })
  }
}

pub fn clear() {
  milo.reset()
  slates.change(valleys.chosen, it => it.clear())
}

pub fn undo() {
  milo.reset()
  slates.change(valleys.chosen, it => it.undo())
}

pub fn ask_for_hint() {
  carrot = @stage.carrots().first_where(it => not @won.has(it)) else :delivered
  milo.send_home()
  milo.say(:advice(carrot, hint.toward(carrot, @traced)))
}

pub fn award_carrots() { slates.award(valleys.chosen, @stage.carrots_for(@plan)) }
