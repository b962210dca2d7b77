// The shelf of valleys that have been kept, with the carrots that have been won in each.
import icons { Icon }
import widgets/dialog
import ../art/carrots { CarrotPicture }
import ../game
import ../map/layout
import ../map/tracing
import ../rules/design { Design }
import ../rules/level
import ../shelf

pub view OurValleys(on.close) {
  <dialog.Dialog class="shelf" aria-label="The shelf" on.close={on.close()}>
    <header>
      <h2>"Our valleys"</h2>
      <small>"{shelf.designs.size} of {shelf.capacity}"</small>
      <button on.click={on.close()}>"Close"</button>
    </header>
    if shelf.designs.is_empty() {
      <p>"The shelf is empty. A valley that you make, or that someone sends you, is kept here."</p>
    }
    // A dialog keeps its presses from the page.
    <ol tabindex="-1" on.pointerdown={tracing.note_press(event)}>
      for made in shelf.designs key made {
        <Row
          made={made}
          on.remove={ask_to_remove(made)}
          on.open={
            on.close()
            game.open(:own(made))
            layout.show_map()
          }
        />
      }
    </ol>
  </dialog.Dialog>
}

action ask_to_remove(made: Design) {
  skip if running

  is_sure = await dialog.confirm(
    "Remove “{made.name}”?",
    detail: "Its route and carrots go too, and can't be brought back.",
    accept: "Remove",
    is_destructive: true,
  )
  if is_sure { game.remove(made) }
}

view Row(made: Design, on.open, on.remove) {
  live carrots = level.carrots_in(made.puzzle.land())
  live won = @carrots.filter(it => game.has_won(:own(made), it))

  <li>
    <button
      class="kept"
      aria-label={made.name}
      aria-description="{@won.size} of {@carrots.size} carrots"
      on.click={on.open()}
    >
      <b>{made.name}</b>
      for carrot in @carrots { <CarrotPicture is_won={@won.has(carrot)}/> }
    </button>
    <button class="ghost icon" aria-label="Remove {made.name}" on.click={on.remove()}>
      <Icon name={icons.trash_2}/>
    </button>
  </li>
}
