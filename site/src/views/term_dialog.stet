// Edits one term's other names and its drawing. Each change takes effect at once.
import icons { Icon }
import text_search
import widgets/combobox { Option }
import widgets/dialog
import ../changes
import ../rules/description { Part }
import ../rules/glossary { Group }
import ../rules/pictures { Picture }
import ../state
import ./sketch { Glyph }

const most_options = 30

pub view TermDialog(part: Part, group: Group, on.rename: Text, on.close) {
  var search = ""

  live others = group.names[1..].map(name => Option { value: name, label: name })
  live offered = state.vocabulary.groups(part)
    .filter(other => other.head != group.head and (other.picture is none or group.picture is none))
    .map(other => Option { value: other.names[0], label: other.names[0] })
    .filter(option => text_search.contains(option.label, @search))

  // A MultiSelect starts with its first option active, and Enter picks that. So the first is what
  // was typed, and a suggestion takes an arrow or a click.
  live options = if @offered.is_empty() {
    []
  } else {
    [as_typed(@search.trim())] + @offered[..min(most_options, @offered.size)]
  }

  <dialog.Dialog class="term-dialog" aria-label={group.names[0]} on.close={on.close()}>
    <h2>{group.names[0]}</h2>
    <div class="field">
      <label for="other-names">"Other names for it"</label>
      <combobox.MultiSelect
        id="other-names"
        maxlength="80"
        allows_custom={true}
        no_options=""
        chosen={@others}
        options={@options}
        on.search={@search = value}
        on.change={set_names(part, group, names_in(value))}
      >
        view buttons(option) {
          <button
            type="button"
            class="plain"
            aria-label="Make {option.label} the usual name"
            on.click={
              prefer(part, option.value)
              on.rename(option.value)
            }
          >
            <Icon name={icons.star}/>
          </button>
        }
      </combobox.MultiSelect>
      <small class="muted">"Type a name and press Enter. Its star makes it the usual one."</small>
    </div>
    if part != :meaning {
      <div class="drawings" role="group" aria-label="Drawing">
        for picture in pictures.choices(part) key picture.label() {
          <button
            class="plain"
            aria-label="Draw as {picture.label()}"
            aria-pressed={picture == group.picture}
            on.click={draw(part, group, picture)}
          >
            <Glyph picture={picture}/>
          </button>
        }
        <button
          class="plain"
          aria-label="No drawing"
          aria-pressed={group.picture is none}
          on.click={draw(part, group, none)}
        >
          <Glyph picture={none}/>
        </button>
      </div>
    }
    <footer><button class="primary" on.click={on.close()}>"Done"</button></footer>
  </dialog.Dialog>
}

// The space keeps this option apart from a suggestion or a chip that has the same name.
fn as_typed(name: Str) -> Option {
  Option {
    value: " {name}",
    label: if name.is_empty() { "Type or choose…" } else { "Add “{name}”" },
  }
}

fn names_in(chosen: [Option]) -> List<Text> {
  chosen.map(option => Text(option.value.trim())).filter(name => not name.is_empty())
}

fn set_names(part: Part, group: Group, names: [Text]) {
  changes.make(board => board.change_glossary(glossary => {
    for name in group.names[1..] {
      if not names.has(name) { glossary.unlink(part, name) }
    }

    for name in names { glossary.link(part, group.names[0], name) }
  }))
}

fn prefer(part: Part, name: Str) {
  changes.make(board => board.change_glossary(glossary => glossary.prefer(part, name)))
}

fn draw(part: Part, group: Group, picture: Picture?) {
  changes.make(
    board => board.change_glossary(glossary => glossary.set_picture(part, group.names[0], picture))
  )
}
