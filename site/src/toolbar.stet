// The buttons that act on the whole cake.
import icons { Icon }
import ./kitchen
import ./sharing

pub view Toolbar() {
  <div class="toolbar">
    <button
      class="icon ghost"
      aria-label="Undo"
      data-tip="Undo"
      disabled={not kitchen.can_undo}
      on.click={kitchen.undo_change()}
    >
      <Icon name={icons.undo_2}/>
    </button>
    <button
      class="icon ghost"
      aria-label="Redo"
      data-tip="Redo"
      disabled={not kitchen.can_redo}
      on.click={kitchen.redo_change()}
    >
      <Icon name={icons.redo_2}/>
    </button>
    <button class="ghost" on.click={sharing.copy_link()}>
      <Icon name={icons.link}/>
      <span class="words">"Copy link"</span>
    </button>
  </div>
}
