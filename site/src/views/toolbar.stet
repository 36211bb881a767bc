import icons { Icon }
import widgets/tooltips
import ../workshop

pub view Toolbar() {
  <div class="toolbar">
    <button
      class="ghost icon"
      aria-label="Undo"
      data-tip="Undo"
      disabled={not workshop.can_undo}
      on.click={workshop.go_back()}
    >
      <Icon name={icons.undo_2}/>
    </button>
    <button
      class="ghost icon"
      aria-label="Redo"
      data-tip="Redo"
      disabled={not workshop.can_redo}
      on.click={workshop.go_forward()}
    >
      <Icon name={icons.redo_2}/>
    </button>
    <button
      class="ghost icon"
      aria-label="Start over"
      data-tip="Start over"
      on.click={workshop.start_over()}
    >
      <Icon name={icons.eraser}/>
    </button>
    <button
      class="ghost icon"
      aria-label="Print"
      data-tip="Print the cutting sheet"
      on.click={Window.print()}
    >
      <Icon name={icons.printer}/>
    </button>
    <tooltips.Tooltips/>
  </div>
}
