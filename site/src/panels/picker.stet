// A tab for each valley, with the carrots that have been won there.
import icons { Icon }
import widgets/tabs
import ../art/carrots { CarrotPicture }
import ../map/layout
import ../rules/choice { surprise_number }
import ../rules/level { Carrot }
import ../rules/levels
import ../slates
import ../valleys
import ../workshop
import ./our_valleys { OurValleys }

const numbers = List.filled_by(surprise_number + 1, i => Int(i))
const no_tab = -1

pub view Picker() {
  var is_shelf_open = false
  live selected = if not workshop.is_open and valleys.chosen is :numbered(number) {
    number
  } else {
    no_tab
  }

  <tabs.Tabs
    id="valleys"
    class="picker"
    aria-label="Valleys"
    items={numbers}
    selected={@selected}
    on.select={valleys.open(:numbered(value))}
    // A tap on the open valley leads back to its map too. Tabs passes on no click for that.
    on.mouseup={layout.show_map()}
  >
    view label(number) { <Label number={number}/> }
  </tabs.Tabs>
  <div class="own">
    <button class="ghost" on.click={@is_shelf_open = true}>
      <Icon name={icons.library_big}/>
      <span>"Our valleys"</span>
    </button>
    <button
      class="ghost"
      on.click={
        workshop.enter()
        layout.show_map()
      }
    >
      <Icon name={icons.hammer}/>
      <span>
        if workshop.draft is none { "Make your own" } else { "Back to the workshop" }
      </span>
    </button>
  </div>
  if @is_shelf_open { <OurValleys on.close={@is_shelf_open = false}/> }
}

view Label(number: Int) {
  live is_surprise = number == surprise_number
  live title = if @is_surprise { "Surprise valley" } else { "Valley {number + 1}" }
  live carrots: List<Carrot> = if @is_surprise { Carrot.all } else { levels.all[number].carrots() }
  live won = @carrots.count(it => slates.has_won(:numbered(number), it))

  <span class="sr-only">"{@title}, {@won} of {@carrots.size} carrots"</span>
  <b aria-hidden="true">
    if @is_surprise { "?" } else { "{number + 1}" }
  </b>
  <span class="bunch">
    for carrot in @carrots {
      <CarrotPicture is_won={slates.has_won(:numbered(number), carrot)}/>
    }
  </span>
}
