import icons { Icon }
import widgets/dialog

// A wide dialog with a heading.
pub view Modal(title: Str, children: view(), on.close) {
  <dialog.Dialog class="modal" aria-label={title} on.close={on.close()}>
    <div class="pile">
      <header>
        <h2>{title}</h2>
        <button type="button" class="ghost icon" aria-label="Close" on.click={on.close()}>
          <Icon name={icons.x}/>
        </button>
      </header>
      children()
    </div>
  </dialog.Dialog>
}
