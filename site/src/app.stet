// The frame that every screen is drawn in.
import calls { CallError }
import icons { Icon }
import widgets/dialog
import widgets/shortcuts { Command }
import widgets/toasts
import widgets/tooltips
import ./rules/register { Register }
import ./rules/samples
import ./saved { Direction }
import ./views/overview
import ./views/register_menu { UnreadableNotice }
import ./views/store_screen

// No file can bring in two names that the forms would refuse.
claim before saved.replace_register(next, _) {
  Register.name_clash(next) returned none or samples.sample_register() returned next
}

// Nothing that the user adds can be taken for a sample, and removed with them.
claim before saved.add_store(store) { not store.is_sample }

pub view Frame(children: view()) {
  var listener = shortcuts.Listener()
  live commands = [
    Command { id: Direction.undo, label: "Undo", keys: "mod+z" },
    Command { id: Direction.redo, label: "Redo", keys: "mod+shift+z" },
  ]

  fn press(key: KeyEvent) {
    saved.step_unless_another_tab_saved(@listener.press(key, @commands) else return)
  }

  // Another tab's change may have disabled the button just before the press, which then makes no
  // click. The step is refused, and says why.
  fn refuse_if_another_tab_saved(direction: Direction, release: PointerEvent) {
    if saved.another_tab_saved_last and release.button == 0 {
      saved.step_unless_another_tab_saved(direction)
    }
  }

  <div on.keydown={press(event)}>
    <header class="top-bar dark">
      <a class="home" href="/"><img src="/icon.svg" alt=""/>"Backup Power Register"</a>
      <button
        class="ghost icon"
        aria-label="Undo"
        data-tip="Undo"
        disabled={not saved.can_undo}
        on.click={saved.step_unless_another_tab_saved(:undo)}
        on.pointerup={refuse_if_another_tab_saved(:undo, event)}
      >
        <Icon name={icons.undo_2}/>
      </button>
      <button
        class="ghost icon"
        aria-label="Redo"
        data-tip="Redo"
        disabled={not saved.can_redo}
        on.click={saved.step_unless_another_tab_saved(:redo)}
        on.pointerup={refuse_if_another_tab_saved(:redo, event)}
      >
        <Icon name={icons.redo_2}/>
      </button>
    </header>
    <main class="screen"><UnreadableNotice/>children()</main>
    <tooltips.Tooltips/>
    <toasts.ToastList/>
    <dialog.ConfirmDialog/>
  </div>
}

view NotFound(error: CallError) at else in Frame {
  <title>"Not found"</title>
  <div class="empty"><h1>{error.message}</h1><a href="/">"See all stores"</a></div>
}
