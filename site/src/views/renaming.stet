import widgets/dialog
import ../rules/names { Name, longest_name, most_name_bytes, name_from, picture_title }

// Pasting an enormous name would freeze the field itself, so it cuts off what it has no room for.
const field_room = 2 * most_name_bytes

pub view RenameDialog(name: Name, on.rename: Name, on.close) {
  var typed: Text = name

  // What may have been cut off isn't a name. The cut comes a place early if it would split an
  // emoji.
  live wanted = if @typed.size < field_room - 1 { name_from(@typed) } else { none }

  fn submit() {
    on.rename(@wanted else return)
    on.close()
  }

  <dialog.Dialog aria-label="Rename the picture" on.close={on.close()}>
    <form on.submit={submit()}>
      <h2>"Rename the picture"</h2>
      <label>
        "Name"
        <input
          autofocus
          autocomplete="off"
          dir="auto"
          maxlength={field_room}
          placeholder={picture_title("")}
          aria-invalid={@wanted is none}
          value={edit @typed}
        />
      </label>
      <small role="status" class={if @wanted is none { "danger" } else { "muted" }}>
        if @wanted is none { "That's too long. " }
        if @wanted is none and @typed.size > most_name_bytes {
          "A name has up to {most_name_bytes.with_commas()} bytes, and each accent or emoji takes several."
        } else {
          "A name has up to {longest_name} characters."
        }
      </small>
      <footer>
        <button type="button" on.click={on.close()}>"Cancel"</button>
        <button class="primary" disabled={@wanted is none}>"Save"</button>
      </footer>
    </form>
  </dialog.Dialog>
}
