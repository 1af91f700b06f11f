// The field and the dialogs in which a store, an item, a service or a lane is named.
import widgets/dialog
import ../naming { name_entry }
import ../rules/equipment { Name, max_name_length }

pub view NameInput(entry: name_entry, ...input) {
  <input maxlength={max_name_length} value={entry.typed} on.input={entry.set_typed(value)} .../>
}

// A dialog whose form begins with a name, and has its other fields as children. The caller keeps
// the entry, so that it can complain of those too.
pub view EntryDialog(
  title: Str,
  entry: name_entry,
  children: view(),
  on.submit,
  on.close,
  ...form,
) {
  // A stray click outside mustn't lose what has been typed.
  <dialog.AlertDialog aria-label={title} on.close={on.close()}>
    <form on.submit={on.submit()} on.input={entry.drop_complaint()} ...>
      <h2>{title}</h2>
      <label>"Name" <NameInput autofocus entry={entry}/></label>
      children()
      if entry.complaint is some(message) { <p class="alert danger" role="alert">{message}</p> }
      <footer>
        <button type="button" on.click={on.close()}>"Cancel"</button>
        <button class="primary">"Save"</button>
      </footer>
    </form>
  </dialog.AlertDialog>
}

// The same, for a form that can only be refused for its name. It closes once that's saved.
pub view NameDialog(
  title: Str,
  start: Str,
  objection: fn(Name) -> Text?,
  children: view(),
  on.save: Name,
  on.close,
) {
  live entry = name_entry(objection, start: start)

  fn save() {
    on.save(@entry.accept() else return)
    on.close()
  }

  <EntryDialog title={title} entry={@entry} on.submit={save()} on.close={on.close()}>
    children()
  </EntryDialog>
}
