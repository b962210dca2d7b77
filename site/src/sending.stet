// Copying a valley's link, and opening one. The code goes after the #, which no server is sent.
import browser
import ./box
import ./map/layout
import ./rules/design { Design }
import ./rules/link
import ./valleys

// This does without std's router, which would scroll a phone back down after a reload.
task follow_links {
  loop {
    if Window.address().cut('#').1 is some(code) { open_link(code) }
    await Window.wait_for(["hashchange"])
  }
}

fn open_link(code: Str) {
  is_open = link.design_in(code) is some(made) and valleys.shelve_and_open(made)
  if not is_open { valleys.refuse_link() }

  layout.show_map()

  // Otherwise a reload would bring the valley back after it had been removed.
  window.history.replace_state(none, "", url: page_address())
}

fn page_address() -> Text { "{window.origin}{Window.address().cut('#').0.cut('?').0}" }

pub view CopyLink(made: Design) {
  var shown: Text? = none
  var notice = ""

  action copy_address() {
    restart if running

    address = "{page_address()}#{link.code_of(made)}"
    @shown = address
    @notice = ""
    @notice = if await Clipboard.write(address) {
      "It's copied, so you can paste it into a message."
    } else {
      "This browser wouldn't copy it, so please copy it from here."
    }
  }

  <button class="link" on.click={copy_address()}>"Copy link"</button>
  if @shown is some(address) {
    <box.Dialog class="sending" aria-label="Send this valley" on.close={@shown = none}>
      <label>"This valley's link" <textarea readonly value={address}></textarea></label>
      <span role="status">{@notice}</span>
      <button autofocus on.click={@shown = none}>"Close"</button>
    </box.Dialog>
  }
}
