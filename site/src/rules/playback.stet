// Plays a preview back as a walk, pace by pace.
import ./preview { Preview }
import ./trip { Trip }

pub const paces_per_road = 1000

// A ford or a sunny stretch does its work here.
pub const halfway = 500

// This is where he sits if he won't go up.
pub const foot_of_hill = 270

pub fn fraction(pace: Int) -> F64 { F64(pace) / F64(paces_per_road) }

// A position on the route, some paces into one of its legs.
pub data Position { leg: Int, pace: Int }

// Where the preview puts its mark.
pub fn sitting_position(plan: Preview) -> Position? {
  claim (result is none) == (plan.refusal() is none)
  claim every i, leg in plan.legs {
    if leg.is_refused { result?.leg == i }
  }

  // The mark is on the way up, short of the sign at the top.
  claim if result is some(mark) { 0 < mark.pace and 2 * mark.pace < paces_per_road }

  if plan.refusal() is none { return none }
  Position { leg: plan.legs.size - 1, pace: foot_of_hill }
}

pub type Pose = walking | sitting | standing

pub data Scene { position: Position, pose: Pose, now: Trip }

// Where he is after some paces. This goes from leg to leg, and doesn't look at the preview's mark.
pub fn scene_after(plan: Preview, paces: Size) -> Scene {
  require plan.legs.size > 0

  // He sits only on the mark, and never gets past it.
  claim if result.pose == :sitting { sitting_position(plan) == result.position }
  claim if sitting_position(plan) is some(mark) {
    result.position.leg < mark.leg
      or (result.position.leg == mark.leg and result.position.pace <= mark.pace)
  }

  // The walk does end, and it ends just as the preview said that it would.
  claim if paces >= plan.legs.size * paces_per_road { result.pose != :walking }
  claim if result.pose == :standing { sitting_position(plan) is none }
  claim if result.pose != :walking { result.now == plan.end() }

  // He takes the roads in order, a pace at a time, and never jumps ahead.
  spec walked = result.position.leg * paces_per_road + result.position.pace
  claim 0 <= result.position.leg < plan.legs.size and walked <= paces
  claim if result.pose == :walking {
    walked == paces and 0 <= result.position.pace < paces_per_road
  }

  claim if result.pose == :standing { walked == plan.legs.size * paces_per_road }

  // He's never off the end of his road.
  claim 0 <= result.position.pace <= paces_per_road

  // He has what he brought onto this road until its middle, and then what the road made of that.
  spec underfoot = plan.legs[result.position.leg]
  spec is_past_middle = 2 * result.position.pace >= paces_per_road
  claim if result.pose == :walking {
    result.now == (if is_past_middle { underfoot.crossed } else { underfoot.before })
  }

  for i, leg in plan.legs {
    pace = paces - i * paces_per_road
    if leg.is_refused and pace >= foot_of_hill {
      return Scene {
        position: Position { leg: i, pace: foot_of_hill },
        pose: :sitting,
        now: leg.after,
      }
    }

    if pace < paces_per_road {
      now = if pace < halfway { leg.before } else { leg.crossed }
      return Scene { position: Position { leg: i, pace }, pose: :walking, now }
    }
  }

  Scene {
    position: Position { leg: plan.legs.size - 1, pace: paces_per_road },
    pose: :standing,
    now: plan.end(),
  }
}
