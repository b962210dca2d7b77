// Milo's verdict on the draft, and the workshop's buttons.
import icons { Icon }
import ../questions
import ../rules/design { longest_name }
import ../rules/pack { Pack }
import ../words
import ../workshop { Draft }
import ./controls { MoreArrow, Talk }
import ./editor { Editor }

fn what_he_says(draft: Draft) -> Text {
  if workshop.needs_room { return words.no_room }
  verdict = workshop.verdict else return "Let me think…"
  said = words.verdict(verdict, draft.puzzle.land())
  if workshop.design is none {
    "{said} Its name needs 1 to {longest_name} characters."
  } else {
    said
  }
}

pub view Tools(draft: Draft) {
  live is_worried = workshop.verdict is some(found) and found is not :possible(_, _)

  <section class="tools" aria-label="Workshop">
    <Talk speech={what_he_says(draft)} is_worried={@is_worried} pose={:standing} load={Pack {}}/>
    <Editor made={draft.puzzle}/>
    <label class="boxed">
      <span>"Name"</span>
      <input autocomplete="off" value={draft.name} on.input={workshop.rename(value)}/>
    </label>
    <div class="buttons">
      <button disabled={not workshop.can_undo()} on.click={workshop.take_back()}>
        <Icon name={icons.undo_2}/>"Undo"
      </button>
      <button class="primary" disabled={not workshop.can_keep} on.click={workshop.keep()}>
        <Icon name={icons.check}/>"Keep it"
      </button>
    </div>
    <MoreArrow/>
  </section>
}

action ask_to_throw_away(draft: Draft) {
  skip if running

  await questions.ask(
    "Throw away this draft?",
    detail: "It can't be brought back.",
    accept: "Throw away",
    still_applies: () => workshop.draft == draft,
    if_sure: () => workshop.throw_away(draft),
  )
}

pub view ThrowAway(draft: Draft) {
  <button on.click={ask_to_throw_away(draft)}><Icon name={icons.trash_2}/>"Throw it away"</button>
}
