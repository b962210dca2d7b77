// The boxes that a player opens. "All delivered!" opens by itself, so it waits for these to close.
// A question needn't be counted, since it's asked over the shelf, or in the workshop.
import widgets/dialog

var open_count: Size = 0

pub live is_any_open = @open_count > 0

pub view Dialog(on.close, children: view(), ...dialog) {
  task be_counted {
    @open_count += 1
    on_exit(() => @open_count -= 1)
    await until false
  }

  <dialog.Dialog ... on.close={on.close()}>children()</dialog.Dialog>
}
