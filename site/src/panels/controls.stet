// What the donkey has to say, and the buttons that answer him.
import icons { Icon }
import ../art/donkey { Donkey }
import ../game
import ../milo
import ../rules/pack { Pack }
import ../rules/playback { Pose }
import ../shelf
import ../valleys
import ../words

fn what_he_says() -> Text {
  if milo.remark is some(remark) { return words.remark(remark, game.stage, game.line.end()) }
  if milo.scene is some(scene) { return words.commentary(game.plan, game.land, scene) }
  if valleys.is_unsaved and game.line.roads.is_empty() { return words.unsaved(shelf.is_full) }
  words.outlook(game.plan, game.land)
}

fn start_or_stop(event: PointerEvent) {
  // The second half of a double click would undo the first.
  if event.click_count > 1 { return }
  if milo.is_walking { milo.send_home() } else { milo.set_off() }
}

pub view Controls() {
  live is_blank = game.line.roads.is_empty()

  <section class="controls" aria-label="Milo">
    <Talk
      speech={what_he_says()}
      is_worried={game.has_mark and not milo.is_walking}
      pose={milo.pose}
      load={game.shown.load}
    />
    <button class="go primary" disabled={@is_blank} on.click={start_or_stop(event)}>
      if milo.is_walking {
        <Icon name={icons.square}/>"Stop"
      } else {
        <Icon name={icons.play}/>"Set off"
      }
    </button>
    <div class="buttons">
      <button disabled={milo.is_walking or not game.can_undo} on.click={game.undo()}>
        <Icon name={icons.undo_2}/>"Undo"
      </button>
      <button disabled={milo.is_walking or @is_blank} on.click={game.clear()}>
        <Icon name={icons.eraser}/>"Clear"
      </button>
      <button disabled={milo.is_walking} on.click={game.ask_for_hint()}>
        <Icon name={icons.lightbulb}/>"Hint"
      </button>
    </div>
    <MoreArrow/>
  </section>
}

// The puzzle can fill a phone's screen exactly, with no other sign that there's more below.
pub view MoreArrow() {
  <button
    class="more ghost icon"
    aria-label="Valleys, story and carrots"
    on.click={Window.scroll_to("header")}
  >
    <Icon name={icons.chevrons_down}/>
  </button>
}

pub view Talk(speech: Str, is_worried: Bool, pose: Pose, load: Pack) {
  <div class="talk">
    <svg class="portrait" viewBox="-42 -96 98 104" aria-hidden="true">
      <Donkey pose={if is_worried { :sitting } else { pose }} load={load}/>
    </svg>
    <p class="speech" class.worried={is_worried} role="status">{speech}</p>
  </div>
}
