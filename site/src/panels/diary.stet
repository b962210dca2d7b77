// The weight ribbon again, unrolled into a strip that reads from left to right.
import ../art/bands
import ../art/symbols { Sign }
import ../game
import ../map/geometry { path_through }
import ../milo
import ../rules/point { Point }
import ../rules/trip { Leg }
import ../words

const width = 100.0
const road_y = 66.0
const tallest_ribbon = 48.0

// The strip is scaled to fit the heaviest load or the highest limit on it.
fn top_weight(legs: [Leg]) -> Int {
  var top = 10
  for leg in legs {
    top = max(top, max(leg.crossed.load.weight(), leg.after.load.weight()))
    if leg.road.terrain is :hill(limit) { top = max(top, limit) }
  }

  top
}

pub view Diary() {
  live scale = tallest_ribbon / F64(top_weight(game.plan.legs))
  live current = if milo.is_walking { milo.scene?.position.leg } else { none }

  <section class="diary">
    <header>
      <h3>"Milo's load, road by road"</h3>
      <span class="key salt">"salt"</span>
      <span class="key sponges">"sponges"</span>
      <span class="key water">"water in the sponges"</span>
    </header>
    if game.plan.legs.is_empty() {
      <p class="blank">"Trace a route, and its weight ribbon will unroll here."</p>
    }
    <ol>
      for i, leg in game.plan.legs key i {
        <li class.current={@current == i} class.refused={leg.is_refused}>
          <Stretch leg={leg} scale={@scale}/>
          <Arrival leg={leg}/>
        </li>
      }
    </ol>
  </section>
}

view Stretch(leg: Leg, scale: F64) {
  live before = leg.before.load.weight()
  live after = leg.crossed.load.weight()
  live is_changed = leg.crossed.load != leg.before.load
  live ending = if @is_changed { ", and {@after} after it" } else { "" }

  <svg
    viewBox="0 0 {width} 80"
    role="img"
    aria-label="A load of {@before} to take {words.terrain(leg.road.terrain)}{@ending}"
  >
    for layer in bands.along(leg) {
      points = bands.outline(leg, layer).map(it => Point(it.x * width, road_y - it.y * scale))
      <path class="band band-{layer.name}" d="{path_through(points)} Z"/>
    }
    <path class="road" d="M 0 {road_y} H {bands.reach(leg) * width}"/>
    if not leg.is_refused {
      <circle class="stop" cx={width - 5.0} cy={road_y} r="4"/>
    }
    if leg.road.terrain is :hill(limit) {
      <path class="gate" d="M 34 {road_y} v {-F64(limit) * scale} h 32 V {road_y}"/>
    }
    <text class="load" x="16" y={road_y - 5.0 - F64(@before) * scale}>"{@before}"</text>
    if @is_changed {
      <text class="load" x="74" y={road_y - 5.0 - F64(@after) * scale}>"{@after}"</text>
    }
    <g transform="translate({width / 2.0} {road_y}) scale(0.58)">
      <Sign terrain={leg.road.terrain}/>
    </g>
  </svg>
}

view Arrival(leg: Leg) {
  if leg.is_refused {
    <b>"Sits down!"</b>
  } else {
    <b>{game.land.title_of(leg.road.to)}</b>
    if not leg.pickup().is_empty() { <small>"loads {words.goods(leg.pickup())}"</small> }
    if not leg.sale().is_empty() { <small class="sale">"gets {words.goods(leg.sale())}"</small> }
  }
}
