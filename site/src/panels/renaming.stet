// The box in which a valley on the shelf is given another name.
import browser
import ../box
import ../rules/design { Name }
import ../rules/kept { Id }
import ../shelf
import ../words

pub view Renaming(id: Id, on.close) {
  var typed: Text = shelf.design_of(id).name
  var has_failed = false
  live name = design.name_from(@typed)

  live notice = if @name is none {
    words.name_fault(@typed)
  } else if @has_failed {
    "This browser wouldn't save the new name, so the valley keeps its old one."
  } else {
    ""
  }

  fn save() {
    chosen = @name else return
    if shelf.rename(id, chosen) { on.close() } else { @has_failed = true }
  }

  <box.Dialog class="renaming" aria-label="Rename this valley" on.close={on.close()}>
    <form on.submit={save()}>
      <label class="boxed">
        <span>"New name"</span>
        <input
          autofocus
          autocomplete="off"
          enterkeyhint="done"
          aria-describedby="renaming-notice"
          value={edit @typed}
          on.mount={element.select()}
          on.input={@has_failed = false}
        />
      </label>
      <button class="primary" disabled={@name is none}>"Save"</button>
      <button type="button" on.click={on.close()}>"Cancel"</button>
      <p id="renaming-notice" role="status">{@notice}</p>
    </form>
  </box.Dialog>
}
