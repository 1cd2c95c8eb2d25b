// The community's terms, with their other names and their drawings.
import widgets/tabs
import ../rules/description { Part, form_parts }
import ../rules/glossary { Group }
import ../state
import ./sketch { Glyph }
import ./term_dialog { TermDialog }

pub view GlossaryScreen() {
  var part = Part.handshape
  var editing: Text? = none

  live groups = state.vocabulary.groups(@part)

  <div class="heading">
    <hgroup>
      <h1>"Our own words"</h1>
      <p>
        "Tell the board which words mean the same, and it can spot a sign that's described twice."
      </p>
    </hgroup>
  </div>
  <tabs.Tabs
    id="parts"
    aria-label="Parts of a sign"
    items={form_parts + [Part.meaning]}
    selected={@part}
    on.select={@part = value}
  >
    view label(part) { {part.label} }
  </tabs.Tabs>
  <tabs.Panel id="parts" class="terms">
    for group in @groups {
      <button
        class="plain group"
        aria-label="Edit {group.names[0]}"
        on.click={@editing = group.names[0]}
      >
        if @part != :meaning { <Glyph picture={group.picture}/> }
        <span class="about">
          <strong>{group.names[0]}</strong>
          if group.names.size > 1 {
            <span class="others">"or {group.names[1..].join(", ")}"</span>
          }
          <small>{usage(@part, group)}</small>
        </span>
      </button>
    }
    if @groups.is_empty() {
      <p class="empty">"Meanings appear here as signs are proposed."</p>
    }
  </tabs.Panel>
  if @editing is some(word) and state.vocabulary.group_of(@part, word) is some(group) {
    <TermDialog part={@part} group={group} on.rename={@editing = value} on.close={@editing = none}/>
  }
}

fn usage(part: Part, group: Group) -> Text {
  cards = state.summaries.count(summary => summary.signature.head(part) == group.head)
  if cards == 0 { "Not used yet" } else { cards.with_noun("card") }
}
