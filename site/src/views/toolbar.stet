// The bar along the top of the page.
import icons { Icon }
import ../state/editor
import ./calendar { Calendar }
import ./files { FileTools }
import ./keys

pub view Toolbar() {
  <header class="toolbar">
    <h1><img src="/icon.svg" alt="" width="28" height="28"/>"Turbine Shadow Curfew"</h1>
    <Calendar/>
    <div class="tools">
      <button
        class="icon ghost"
        aria-label="Undo"
        data-tip="Undo"
        disabled={not editor.can_undo}
        on.click={editor.undo_step()}
      >
        <Icon name={icons.undo_2}/>
      </button>
      <button
        class="icon ghost"
        aria-label="Redo"
        data-tip="Redo"
        disabled={not editor.can_redo}
        on.click={editor.redo_step()}
      >
        <Icon name={icons.redo_2}/>
      </button>
      <FileTools/>
      <button class="icon ghost" aria-label="Help" data-tip="Help" on.click={keys.show_help()}>
        <Icon name={icons.circle_question_mark}/>
      </button>
    </div>
  </header>
}
