// The frame of every dialog, with its heading and its Close button.
import icons { Icon }
import widgets/dialog
import ../state/presses

// The caller's class gives its width, as --modal-width.
pub view Modal(title: Str, on.close, children: view(), ...dialog) {
  <dialog.Dialog
    class="modal"
    aria-label={title}
    on.close={on.close()}
    // A dialog keeps its presses from the page, which would otherwise make this call.
    on.pointerdown={presses.begin_elsewhere(event)}
    ...
  >
    <header>
      <h2>{title}</h2>
      <button class="ghost icon" aria-label="Close" on.click={on.close()}>
        <Icon name={icons.x}/>
      </button>
    </header>
    children()
  </dialog.Dialog>
}
