// A field for one part of a sign. It offers the community's terms, and takes new ones too.
import text_search
import widgets/combobox
import ../rules/description { Part }
import ../rules/pictures { Picture }
import ../state
import ./sketch { Glyph }

const most_options = 60

data Term { name: Text, usual: Text, picture: Picture? }

pub view TermField(part: Part, edit words: Text, is_locked: Bool) {
  live terms = state.vocabulary.groups(part).flat_map(group => {
    group.names.map(name => Term { name, usual: group.names[0], picture: group.picture })
  })

  live matches = @terms.filter(term => text_search.contains(term.name, @words.trim()))

  <div class="field">
    <label for="term-{part.name}">{part.label}</label>
    <combobox.Combobox
      id="term-{part.name}"
      maxlength="80"
      readonly={is_locked}
      autofocus={part == :meaning}
      text={@words}
      options={if is_locked { [] } else { @matches[..min(most_options, @matches.size)] }}
      no_options=""
      on.input={@words = value}
      on.pick={@words = value.name}
    >
      view row(term) {
        <span class="term">
          if part != :meaning { <Glyph picture={term.picture}/> }
          {term.name}
          if term.usual != term.name { <small>"= {term.usual}"</small> }
        </span>
      }
    </combobox.Combobox>
  </div>
}
