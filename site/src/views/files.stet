// Keeping a board in a file, bringing in another, and starting a new one.
import browser
import icons { Icon }
import json
import router
import storage
import uploads
import widgets/dialog
import widgets/menus
import widgets/toasts
import ../changes
import ../example
import ../history
import ../identity
import ../state
import ./bringing_in
import ../workspace { Workspace, empty_workspace, example_workspace, read_workspace }

// A slot moves text that it couldn't read to this key, before it saves over it.
live set_aside = storage.slot("workspace.unread", Text(""), from_text: as_saved)

fn as_saved(text: Str) -> Text? { text }

pub view BoardMenu() {
  <menus.Popover
    class="ghost icon"
    aria-label="Board file"
    data-tip="Save, open or start a board"
    popup_label="Board file"
  >
    view label() { <Icon name={icons.folder_open}/> }
    <div class="choices">
      <p>"This board is kept only in this browser. Download it to back it up or pass it on."</p>
      <button on.click={download()}><Icon name={icons.download}/>"Download this board"</button>
      if state.is_unreadable or not @set_aside.value.is_empty() {
        <button on.click={download_unreadable()}>
          <Icon name={icons.download}/>"Download the board that couldn't be read"
        </button>
      }
      <uploads.FileButton
        accept=".json,application/json"
        multiple={false}
        on.files={for file in value { open_file(file) }}
      >
        <Icon name={icons.upload}/>"Open a board file"
      </uploads.FileButton>
      <uploads.FileButton
        accept=".json,application/json"
        multiple={false}
        on.files={for file in value { bring_in_file(file) }}
      >
        <Icon name={icons.file_input}/>"Bring in a board file"
      </uploads.FileButton>
      <button on.click={start_empty()}><Icon name={icons.file_plus}/>"Start an empty board"</button>
      <button on.click={start_example()}><Icon name={icons.sparkles}/>"Load the example"</button>
    </div>
  </menus.Popover>
}

pub view Notices() {
  if state.is_unreadable {
    <p class="alert danger notice" role="alert">
      "The board that this browser had saved couldn't be read, so this is the example."
      <button class="link" on.click={download_unreadable()}>"Download what was saved"</button>
    </p>
  } else if state.workspace.is_example {
    <p class="notice example">
      "This is an example to try things on. Its people and signs are made up, and aren't a guide to Libras."
      <button class="link" on.click={start_empty()}>"Start your own board"</button>
    </p>
  }
}

fn download() {
  menus.close_popover()
  Files.download(File([json.encode(state.workspace)], "sign-board.json"))
}

fn download_unreadable() {
  menus.close_popover()
  text = if state.is_unreadable {
    Storage.get(:local, "workspace") else return
  } else {
    @set_aside.value
  }

  Files.download(File([text], "sign-board-damaged.json"))
}

fn read_file(file: File) -> Workspace? {
  found = read_workspace(await Files.read_text(file) else "")
  if found is none {
    toasts.show("That file isn't a sign board, or it's damaged. Nothing was changed.", kind: :error)
  }

  found
}

action open_file(file: File) {
  skip if running

  workspace = await read_file(file) else return
  _ = await ask_to_replace(workspace, "Open the file")
}

action bring_in_file(file: File) {
  skip if running

  workspace = await read_file(file) else return
  menus.close_popover()
  bringing_in.offer(workspace.board)
}

action start_empty() {
  skip if running

  if await ask_to_replace(empty_workspace(), "Start empty") { router.push("?screen=people") }
}

action start_example() {
  skip if running

  if await ask_to_replace(example_workspace(), "Load it") { identity.act_as(example.first_person) }
}

fn ask_to_replace(workspace: Workspace, accept: Str) -> Bool {
  menus.close_popover()
  detail = "To keep it, download it first. Undo can't bring it back after {history.most_steps} more changes, after a change in another tab, or once this page is closed or reloaded."
  is_agreed = await dialog.confirm(
    "Replace the board that's open?",
    detail: detail,
    accept: accept,
    is_destructive: true,
  )
  if is_agreed { changes.replace_workspace(workspace) }
  is_agreed
}
