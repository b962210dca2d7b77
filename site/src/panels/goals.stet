// The carrots on offer, and the celebration when some are won.
import widgets/dialog
import ../art/carrots { CarrotPicture }
import ../art/donkey { Donkey }
import ../double_tap
import ../game
import ../milo
import ../rules/level { Carrot }
import ../valleys
import ../words

// How the traced route measures up to a goal.
fn measure(carrot: Carrot) -> Text {
  match carrot {
    :delivered => {
      orders = game.plan.start.waiting_buyers(game.land).size
      "{orders - game.plan.end().waiting_buyers(game.land).size} of {orders}"
    }
    :quick => game.line.roads.size.with_noun("road", "roads")
    :thrifty => "{game.plan.end().dissolved} salt"
  }
}

pub view Goals(won: [Carrot]) {
  <ul class="goal-list" aria-label="Carrots">
    for carrot in game.stage.carrots() {
      <li>
        <CarrotPicture is_won={won.has(carrot)}/>
        <span class="goal">{words.goal(carrot, game.stage)}</span>
        if won.has(carrot) { <span class="sr-only">"(won)"</span> }
        <small>{measure(carrot)}</small>
      </li>
    }
  </ul>
}

type Answer = close | another_route | next_valley

pub view Celebration() {
  live has_more_to_win = game.won.size < game.stage.carrots().size

  // If half of a double tap closed the box that this was waiting for, the rest mustn't answer this.
  live guard = double_tap.guard()

  fn answer(given: Answer) {
    if @guard.is_stray { return }
    match given {
      :close => milo.send_home()
      :another_route => game.clear()
      :next_valley => valleys.open_next()
    }
  }

  <dialog.Dialog
    class="celebration"
    aria-label="All delivered"
    on.pointerdown={@guard.hear(event)}
    on.close={answer(:close)}
  >
    <svg viewBox="-45 -92 105 100" aria-hidden="true">
      <Donkey pose={:standing} load={game.shown.load}/>
    </svg>
    <h2>"All delivered!"</h2>
    <p class="moral">"Moral: {game.stage.moral}"</p>
    <Goals won={game.stage.carrots_for(game.plan)}/>
    if @has_more_to_win { <p>"A different route would win another carrot."</p> }
    <footer>
      <button on.click={answer(:another_route)}>"Try another route"</button>
      <button class="primary" autofocus on.click={answer(:next_valley)}>"Next valley"</button>
    </footer>
  </dialog.Dialog>
}
