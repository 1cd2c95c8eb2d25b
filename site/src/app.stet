import icons { Icon }
import widgets/toasts
import widgets/tooltips
import ./state
import ./views/board_screen { BoardScreen }
import ./views/card_sheet { CardSheet }
import ./views/who { WhoPicker }

view Page() {
  <div class="shell">
    <header>
      <span class="brand"><Icon name={icons.hand}/>"Sign Entry Board"</span>
      <div class="row tools">
        <WhoPicker label="You are"/>
        <button
          class="ghost icon"
          aria-label="Undo"
          data-tip="Undo"
          disabled={not state.can_undo}
          on.click={state.undo()}
        >
          <Icon name={icons.undo_2}/>
        </button>
        <button
          class="ghost icon"
          aria-label="Redo"
          data-tip="Redo"
          disabled={not state.can_redo}
          on.click={state.redo()}
        >
          <Icon name={icons.redo_2}/>
        </button>
      </div>
    </header>
    <main class="screen"><BoardScreen/></main>
    if state.opened is some(id) and state.summary_of(id) is some(summary) {
      <CardSheet key={Int(id)} summary={summary}/>
    }
    <toasts.ToastList/>
    <tooltips.Tooltips/>
  </div>
}
