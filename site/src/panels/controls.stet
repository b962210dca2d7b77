// What the donkey has to say, and the buttons that answer him.
import icons { Icon }
import ../game
import ../words

live speech = match game.remark {
  some(remark) => words.remark(remark, game.land, game.line.end())
  none => words.outlook(game.plan, game.land)
}

pub view Controls() {
  live is_blank = game.line.roads.is_empty()

  <section class="controls" aria-label="Milo">
    <p class="speech" class.worried={game.plan.refusal() is not none} role="status">{@speech}</p>
    <div class="buttons">
      <button disabled={@is_blank} on.click={game.undo()}><Icon name={icons.undo_2}/>"Undo"</button>
      <button disabled={@is_blank} on.click={game.shorten_to(0)}>
        <Icon name={icons.eraser}/>"Clear"
      </button>
    </div>
  </section>
}
