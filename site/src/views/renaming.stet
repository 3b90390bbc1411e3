import widgets/dialog
import ../rules/names { Name, longest_name, name_from, picture_title }

pub view RenameDialog(name: Name, on.rename: Name, on.close) {
  var typed: Text = name
  live wanted = name_from(@typed)

  fn submit() {
    on.rename(@wanted else return)
    on.close()
  }

  <dialog.Dialog aria-label="Rename the picture" on.close={on.close()}>
    <form on.submit={submit()}>
      <h2>"Rename the picture"</h2>
      <label>
        "Name"
        <input
          autofocus
          autocomplete="off"
          dir="auto"
          placeholder={picture_title("")}
          aria-invalid={@wanted is none}
          value={edit @typed}
        />
      </label>
      <small role="status" class={if @wanted is none { "danger" } else { "muted" }}>
        if @wanted is none { "That's too long. " }
        "A name has up to {longest_name} characters."
      </small>
      <footer>
        <button type="button" on.click={on.close()}>"Cancel"</button>
        <button class="primary" disabled={@wanted is none}>"Save"</button>
      </footer>
    </form>
  </dialog.Dialog>
}
