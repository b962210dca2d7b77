// A tab for each valley, with the carrots that have been won there.
import widgets/tabs
import ../art/carrots { CarrotPicture }
import ../game
import ../progress
import ../rules/levels

const numbers = List.filled_by(levels.all.size, i => Int(i))

pub view Picker() {
  <tabs.Tabs
    id="valleys"
    class="picker"
    aria-label="Valleys"
    items={numbers}
    selected={game.number}
    on.select={game.open(value)}
  >
    view label(number) { <Label number={number}/> }
  </tabs.Tabs>
}

view Label(number: Int) {
  live carrots = levels.all[number].carrots()
  live won = @carrots.count(it => progress.has_won(number, it))

  <span class="sr-only">"Valley {number + 1}, {@won} of {@carrots.size} carrots"</span>
  <b aria-hidden="true">"{number + 1}"</b>
  <span class="bunch">
    for carrot in @carrots { <CarrotPicture is_won={progress.has_won(number, carrot)}/> }
  </span>
}
