// The state of play: which valley is open, and the route that has been traced in it.
import ./rules/levels
import ./rules/preview { Preview }
import ./rules/route { Route }

// Something for the donkey to mention, until the route next changes.
pub type Remark = no_road(to: Int) | too_long | enough

pub var stage = levels.all[0]
pub var line = Route()
pub var remark: Remark? = none

pub live land = @stage.land
pub live plan = Preview(@land, @line)
pub live is_solved = @plan.end().has_filled_orders(@land)

pub fn can_go_to(place: Int) -> Bool {
  not @is_solved and @land.road(@line.end(), place) is not none
}

pub fn go_to(place: Int) {
  if place == @line.end() { return }
  if @is_solved {
    @remark = :enough
    return
  }

  @remark = none
  @line.extend(@land, place) catch snag {
    @remark = match snag {
      :no_road => :no_road(place)
      :too_long => :too_long
    }
  }
}

pub fn shorten_to(size: Size) {
  @line.shorten_to(size)
  @remark = none
}

pub fn undo() { shorten_to(max(@line.roads.size - 1, 0)) }
