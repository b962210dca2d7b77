// The shelf of valleys that have been kept, with the carrots that have been won in each.
import icons { Icon }
import ../art/carrots { CarrotPicture }
import ../box
import ../map/layout
import ../questions
import ../rules/design { Name }
import ../rules/kept { Id }
import ../rules/level
import ../shelf
import ../slates
import ../valleys
import ./renaming { Renaming }

pub view OurValleys(on.close) {
  <box.Dialog class="shelf" aria-label="The shelf" on.close={on.close()}>
    <header>
      <h2>"Our valleys"</h2>
      <small>"{shelf.ids.size} of {shelf.capacity}"</small>
      <button on.click={on.close()}>"Close"</button>
    </header>
    if shelf.ids.is_empty() {
      <p>"The shelf is empty. A valley that you make, or that someone sends you, is kept here."</p>
    }
    <ol tabindex="-1">
      for id in shelf.ids key id {
        <Row
          id={id}
          on.remove={ask_to_remove(id, shelf.design_of(id).name)}
          on.open={
            on.close()
            valleys.open(:own(id))
            layout.show_map()
          }
        />
      }
    </ol>
  </box.Dialog>
}

action ask_to_remove(id: Id, name: Name) {
  skip if running

  await questions.ask(
    "Remove “{name}”?",
    detail: "Its route and carrots go too, and can't be brought back.",
    accept: "Remove",
    still_applies: () => shelf.holds(id, name),
    if_sure: () => if shelf.refresh_and_check(id, name) { valleys.remove(id) },
  )
}

view Row(id: Id, on.open, on.remove) {
  var is_renaming = false
  live made = shelf.design_of(id)
  live carrots = level.carrots_in(@made.puzzle.land())
  live won = @carrots.filter(it => slates.has_won(:own(id), it))

  <li>
    <button
      class="kept"
      aria-label={@made.name}
      aria-description="{@won.size} of {@carrots.size} carrots"
      on.click={on.open()}
    >
      <b>{@made.name}</b>
      for carrot in @carrots { <CarrotPicture is_won={@won.has(carrot)}/> }
    </button>
    <button class="ghost rename" aria-label="Rename {@made.name}" on.click={@is_renaming = true}>
      <Icon name={icons.pencil}/>"Rename"
    </button>
    <button class="ghost icon" aria-label="Remove {@made.name}" on.click={on.remove()}>
      <Icon name={icons.trash_2}/>
    </button>
    if @is_renaming { <Renaming id={id} on.close={@is_renaming = false}/> }
  </li>
}
