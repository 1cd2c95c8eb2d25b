// Shows what a file would add to the board, and brings it in if the editor agrees.
import text_search
import extra/data_table/pagination { Pagination }
import widgets/dialog
import widgets/toasts
import ../changes
import ../rules/board { Board, Choices }
import ../rules/incoming/contributors
import ../rules/incoming/preview { Preview }
import ../rules/people { PersonId }
import ../rules/refusal { Refusal }
import ../state
import ./preview_lines { Choice, Line, Topic }
import ./refused_file { RefusedFile }

const page_size = 20

// The preview keeps to the board that it was made from, so it never changes as it's being read.
data Incoming { file: Board, here: Board, copy_id: Text }

var incoming: Incoming? = none
var choices = Choices {}

pub fn offer(file: Board) {
  @incoming = Incoming { file, here: state.board, copy_id: state.workspace.copy_id }
  @choices = Choices { pairing: contributors.suggested(state.board, file) }
}

fn close() { @incoming = none }

fn accept(shown: Incoming, seen: Preview) {
  chosen = @choices
  is_done = changes.make(board => {
    if board != shown.here { fail Refusal.board_changed }
    _ = board.bring_in(shown.file, chosen) catch refused { fail refused.refusal() }
  })

  if is_done {
    toasts.show("Brought in {preview_lines.additions(shown.here, seen) else "nothing new"}.")
    close()
  } else if shown.copy_id == state.workspace.copy_id {
    @incoming = Incoming { ..shown, here: state.board }
  } else {
    // On another board, the ids in the pairing are other people.
    offer(shown.file)
  }
}

pub view BringInDialog() {
  if @incoming is some(shown) { <Offer shown={shown}/> }
}

view Offer(shown: Incoming) {
  live outcome = preview.of(shown.here, shown.file, @choices)

  <dialog.AlertDialog class="bring-in" aria-label="Bring in a board file" on.close={close()}>
    <h2>"Bring in a board file"</h2>
    match @outcome {
      :ready(seen) => {
        <div class="findings" tabindex="0" autofocus>
          <Findings shown={shown} seen={seen}/>
        </div>
        <footer>
          <p class="summary" role="status">{preview_lines.summary(shown.here, seen)}</p>
          <button class="ghost" on.click={close()}>"Cancel"</button>
          <button class="primary" on.click={accept(shown, seen)}>"Bring it in"</button>
        </footer>
      }
      :refused(refused) => {
        <div class="findings">
          <RefusedFile refused={refused} here={shown.here} file={shown.file}/>
        </div>
        <footer><button class="primary" on.click={close()}>"Close"</button></footer>
      }
    }
  </dialog.AlertDialog>
}

view Findings(shown: Incoming, seen: Preview) {
  live required = shown.file.community.required

  <p class="muted">
    "Cards that are here keep their details, merges and progress."
    if @required != shown.here.community.required {
      " The file requires {@required.with_noun("confirmation")}, and this board still requires {shown.here.community.required}."
    }
  </p>
  for topic in Topic.all {
    <Section topic={topic} shown={shown} seen={seen}/>
  }
}

view Section(topic: Topic, shown: Incoming, seen: Preview) {
  var search = ""
  var wanted_page = 1

  live lines = preview_lines.lines(topic, shown.here, shown.file, seen)
  live words = @search.words().list().map(word => Text(word))
  live found = @lines.filter(it => {
    @words.all(word => text_search.contains("{it.text} {it.detail}", word))
  })

  live page_count = max(@found.size.ceil_div(page_size), 1)
  live page = min(@wanted_page, @page_count)

  if not @lines.is_empty() {
    <section data-topic={topic.name}>
      <h3>"{topic.title} ({@lines.size.with_commas()})"</h3>
      if not topic.about.is_empty() { <p class="muted">{topic.about}</p> }
      if @lines.size > page_size or not @search.is_empty() {
        <input
          type="search"
          aria-label="Search {topic.title.lower_ascii()}"
          placeholder="Search a name or a meaning"
          value={edit @search}
        />
      }
      if @page_count > 1 {
        <Pagination
          page={@page}
          page_count={@page_count}
          label="Pages of {topic.title.lower_ascii()}"
          on.change={@wanted_page = value}
        />
      }
      <ul class="plain-list">
        for at in (@page - 1) * page_size..min(@page * page_size, @found.size) {
          <Row line={@found[at]} shown={shown} seen={seen}/>
        }
      </ul>
      if @found.is_empty() { <p class="muted">"None match."</p> }
    </section>
  }
}

view Row(line: Line, shown: Incoming, seen: Preview) {
  <li>
    match line.choice {
      :fixed => <Words line={line}/>
      :person(id) => {
        <Words line={line}/>
        <PartnerPicker id={id} shown={shown} seen={seen}/>
      }
      :card(_) | :answer(_) => <label>
        <input
          type="checkbox"
          checked={is_ticked(line.choice)}
          on.change={tick(line.choice, checked)}
        />
        <Words line={line}/>
      </label>
    }
  </li>
}

view Words(line: Line) {
  <span class="words"><span class="text">{line.text}</span> <small>{line.detail}</small></span>
}

fn is_ticked(choice: Choice) -> Bool {
  match choice {
    :card(source) => not @choices.unticked_cards.has(source)
    :answer(given) => not @choices.unticked_answers.has(given)
    :fixed | :person(_) => true
  }
}

fn tick(choice: Choice, is_wanted: Bool) {
  match choice {
    :card(source) if is_wanted => @choices.unticked_cards.swap_remove(source)
    :card(source) => @choices.unticked_cards.add(source)
    :answer(given) if is_wanted => @choices.unticked_answers.swap_remove(given)
    :answer(given) => @choices.unticked_answers.add(given)
    :fixed | :person(_) => {}
  }
}

view PartnerPicker(id: PersonId, shown: Incoming, seen: Preview) {
  live free = contributors.candidates(shown.here, shown.file, seen.report.matches, id)

  <select
    aria-label="Who {shown.file.community.name_of(id)} is"
    value={if seen.report.matches[id] is :chosen(partner) { "{Int(partner)}" } else { "" }}
    on.change={pair(id, value.to_int().map(number => PersonId(number)))}
  >
    <option value="">"A new person"</option>
    for other in @free key Int(other) {
      <option value="{Int(other)}">"The same as {shown.here.community.name_of(other)}"</option>
    }
  </select>
}

fn pair(id: PersonId, partner: PersonId?) {
  @choices.pairing.retain((other, taken) => other != id and taken != partner)
  if partner is some(it) { @choices.pairing[id] = it }
}
