// What can be done with the whole register: back it up, restore it, report on it and start over.
import browser
import icons { Icon }
import json
import uploads
import widgets/dialog
import widgets/menus
import widgets/toasts
import ../report
import ../rules/register { Register }
import ../rules/samples
import ../saved
import ../words

pub view RegisterMenu() {
  <div class="row">
    <uploads.FileButton
      class="ghost"
      accept=".json,application/json"
      multiple={false}
      on.files={for file in value { restore(file) }}
    >
      <Icon name={icons.upload}/>"Restore"
    </uploads.FileButton>
    <button class="ghost" on.click={back_up(saved.register)}>
      <Icon name={icons.download}/>"Back up"
    </button>
    <menus.Menu class="ghost icon" aria-label="More">
      view label() { <Icon name={icons.ellipsis}/> }
      <menus.MenuItem on.click={report.download()}>"Download a CSV report"</menus.MenuItem>
      <menus.MenuItem
        on.click={replace_with(samples.sample_register(), "Loaded the sample stores")}
      >
        "Load the sample stores"
      </menus.MenuItem>
      <menus.MenuItem on.click={delete_all()}>"Delete all stores"</menus.MenuItem>
    </menus.Menu>
  </div>
}

fn back_up(register: Register) {
  // No backup is written that Restore would refuse for its names.
  claim before Files.download(_) { Register.name_clash(register) returned none }

  if register.name_clash() is some(clash) {
    return toasts.show(
      "No backup was made, since it couldn't be restored. {words.clash(clash)} Rename one, and back up again.",
      kind: :error,
      duration: 15s,
    )
  }

  Files.download(File([json.encode(register)], "backup-power-register.json"))
}

action restore(file: File) {
  queue if running

  name = Files.name(file)
  text = await Files.read_text(file) else ""
  restored = json.decode<Register>(text) catch problem { return refuse(name, "{problem}") }
  if restored.name_clash() is some(clash) { return refuse(name, words.clash(clash)) }
  replace_with(restored, "Restored {name}")
}

fn refuse(file_name: Str, reason: Str) {
  toasts.show(
    "{file_name} isn't a valid backup, so nothing was changed. {reason}",
    kind: :error,
    duration: 15s,
  )
}

action replace_with(next: Register, description: Text) {
  skip if running

  coming = if next.is_mixed() { contents(next) } else { "{next.stores.size}" }
  detail = "The {contents(saved.register)} here will be replaced by {coming}, with a target of {next.target_minutes} minutes."
  if saved.register.stores.is_empty()
      or await dialog.confirm(
        "Replace the register?",
        detail: detail,
        accept: "Replace",
        is_destructive: true,
      ) {
    saved.replace_register(next, description)
  }
}

fn contents(register: Register) -> Text {
  if not register.is_mixed() { return register.stores.size.with_noun("store", "stores") }
  own = register.stores.count((_, store) => not store.is_sample)
  invented = register.stores.size - own
  "{own.with_noun("store", "stores")} and {invented.with_noun("sample", "samples")}"
}

action delete_all() {
  skip if running

  if await dialog.confirm("Delete all stores?", accept: "Delete", is_destructive: true) {
    saved.remove_all_stores()
  }
}

// Says so if any store on show isn't the person's own. An unreadable register's notice says that
// itself, and doesn't invite a change that would replace what was saved.
pub view SampleNotice() {
  if saved.register.has_samples() and not saved.is_unreadable {
    <p class="alert primary">
      <span>
        if saved.register.is_mixed() {
          "The sample stores aren't counted in the headline or the report. "
        } else {
          "These are sample stores. "
        }
        "Open one and cut its power, or "
        <button class="link" on.click={saved.remove_samples()}>
          "clear them and record your own"
        </button>
        ". Renaming a sample keeps it as your own. Everything stays in this browser."
      </span>
    </p>
  }
}

pub view UnreadableNotice() {
  fn download() {
    text = saved.stored_text() else return
    Files.download(File([text], "unreadable-register.json"))
  }

  if saved.is_unreadable {
    <p class="alert warning" role="alert">
      <span>
        "The register saved in this browser can't be read, so these are sample stores, and any change will replace it. "
        <button class="link" on.click={download()}>"Download what was saved"</button>
        " first, and restore a backup if you have one."
      </span>
    </p>
  }
}
