import icons { Icon }
import router
import site
import widgets/dialog
import widgets/toasts
import widgets/tooltips
import ./changes
import ./history
import ./opened_card
import ./state
import ./views/board_screen { BoardScreen }
import ./views/bringing_in { BringInDialog }
import ./views/card_sheet { CardSheet }
import ./views/compare_screen { CompareScreen }
import ./views/dictionary_screen { DictionaryScreen }
import ./views/files { BoardMenu, Notices }
import ./views/glossary_screen { GlossaryScreen }
import ./views/people_screen { PeopleScreen }
import ./views/proposing { ProposeDialog }
import ./views/who { WhoPicker }

// The rules about changes can't stop a whole board from being replaced, so that always takes a yes.
claim before changes.replace_workspace(_) { dialog.confirm returned true }

// Nothing goes round changes.stet to write the board, and so round Undo.
claim never uses state.save except [changes.take_step]
claim never uses state.restore except [changes.undo, changes.redo]

// The site works from any folder of its host.
const config = site.Config { base: "./" }

table Screen | label: Str {
  board      | "Board"
  compare    | "Compare"
  dictionary | "Dictionary"
  people     | "People"
  glossary   | "Glossary"
}

// The screen is in the query and not the path, so that any host of plain files can serve them all.
live screen = Screen.from_name(router.query("screen") else "") else :board
live duplicates = state.similar_pairs.count(pair => pair.likeness == :duplicate)

view Page() {
  <div class="shell">
    <header>
      <span class="brand"><Icon name={icons.hand}/><span>"Sign Entry Board"</span></span>
      <nav>
        for screen in Screen.all {
          <a href="?screen={screen.name}" aria-current={if screen == @screen { "page" }}>
            <ScreenIcon screen={screen}/>
            {screen.label}
            if screen == :compare and @duplicates > 0 {
              <span class="badge danger" aria-label={@duplicates.with_noun("likely duplicate")}>
                "{@duplicates}"
              </span>
            }
          </a>
        }
      </nav>
      <div class="row tools">
        <WhoPicker label="You are"/>
        <button
          class="ghost icon"
          aria-label="Undo"
          data-tip="Undo"
          disabled={not history.can_undo}
          on.click={changes.undo()}
        >
          <Icon name={icons.undo_2}/>
        </button>
        <button
          class="ghost icon"
          aria-label="Redo"
          data-tip="Redo"
          disabled={not history.can_redo}
          on.click={changes.redo()}
        >
          <Icon name={icons.redo_2}/>
        </button>
        <BoardMenu/>
      </div>
    </header>
    <main>
      <Notices/>
      <div class="screen" key={state.workspace.copy_id}>
        match @screen {
          :board => <BoardScreen/>
          :compare => <CompareScreen/>
          :dictionary => <DictionaryScreen/>
          :people => <PeopleScreen/>
          :glossary => <GlossaryScreen/>
        }
      </div>
    </main>
    <ProposeDialog/>
    <BringInDialog/>
    if opened_card.summary is some(summary) {
      <CardSheet key={Int(summary.id)} summary={summary}/>
    }
    <dialog.ConfirmDialog/>
    <toasts.ToastList/>
    <tooltips.Tooltips/>
  </div>
}

view ScreenIcon(screen: Screen) {
  match screen {
    :board => <Icon name={icons.square_kanban}/>
    :compare => <Icon name={icons.git_compare_arrows}/>
    :dictionary => <Icon name={icons.book_open}/>
    :people => <Icon name={icons.users}/>
    :glossary => <Icon name={icons.shapes}/>
  }
}
