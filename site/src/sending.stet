// Copying a valley's link, and opening one. The code goes after the #, which no server is sent.
import browser
import router
import widgets/dialog
import ./game
import ./map/tracing
import ./rules/design { Design }
import ./rules/link

task open_link {
  restart on router.fragment()

  code = router.fragment()
  if code.is_empty() { return }
  is_open = link.design_in(code) is some(made) and game.keep(made)
  if not is_open { game.refuse_link() }

  // Otherwise a reload would bring the valley back after it had been removed.
  router.replace("/")
}

pub view CopyLink(made: Design) {
  var is_shown = false
  var notice = ""
  live address = "{window.origin}/#{link.code_of(made)}"

  action copy_address() {
    restart if running

    @notice = ""
    @is_shown = true
    @notice = if await Clipboard.write(@address) {
      "It's copied, so you can paste it into a message."
    } else {
      "This browser wouldn't copy it, so please copy it from here."
    }
  }

  <button class="link" on.click={copy_address()}>"Copy link"</button>
  if @is_shown {
    <dialog.Dialog class="sending" aria-label="Send this valley" on.close={@is_shown = false}>
      <label>"This valley's link" <textarea readonly value={@address}></textarea></label>
      <span role="status">{@notice}</span>
      // A dialog keeps its presses from the page.
      <button autofocus on.pointerdown={tracing.note_press(event)} on.click={@is_shown = false}>
        "Close"
      </button>
    </dialog.Dialog>
  }
}
