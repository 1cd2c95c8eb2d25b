// The published signs, as a reader would see them.
import icons { Icon }
import ../opened_card
import ../rules/description { Description }
import ../rules/dictionary { Entry }
import ../rules/overview { Summary }
import ../rules/people { Region }
import ../rules/search { Search }
import ../state
import ./region_map { RegionMap }
import ./region_picker { RegionPicker }
import ./sketch { Sketch }
import ./wording

pub view DictionaryScreen() {
  var search = ""
  var region: Region? = none

  live sought = Search(state.board, @search)
  live entries = dictionary.entries(state.glossary, state.summaries, @region)
    .filter(entry => entry.variants.any(variant => @sought.finds(variant)))

  <div class="heading">
    <hgroup>
      <h1>
        if @region is some(region) { "The dictionary for {region.label}" } else { "The dictionary" }
      </h1>
      <p>"Every published variant stands beside the others, however few people use it."</p>
    </hgroup>
    <button class="no-print" on.click={Window.print()}><Icon name={icons.printer}/>"Print"</button>
  </div>
  <div class="row filters no-print">
    <input
      type="search"
      aria-label="Search"
      placeholder="Search a meaning or a term"
      value={edit @search}
    />
    <RegionPicker region={edit @region}/>
  </div>
  if @entries.is_empty() {
    <p class="empty">
      if @search.is_blank() and @region is none {
        "Nothing has been published yet."
      } else {
        "No published sign matches."
      }
    </p>
  }
  for entry in @entries {
    <section class="entry">
      <hgroup>
        <h2 lang="pt-BR">{entry.name}</h2>
        <p>{entry.translations().join("; ")}</p>
        if entry.variants.size > 1 { <small>"{entry.variants.size} variants"</small> }
      </hgroup>
      <div class="variants">
        for variant in entry.variants {
          <Variant
            entry={entry}
            summary={variant}
            is_elsewhere={not dictionary.is_listed(variant, @region)}
          />
        }
      </div>
    </section>
  }
}

view Variant(entry: Entry, summary: Summary, is_elsewhere: Bool) {
  <article class="variant" class.is-elsewhere={is_elsewhere}>
    <button
      class="plain picture"
      aria-label="Open {summary.title()}"
      on.click={opened_card.open(summary.id)}
    >
      <Sketch description={summary.description}/>
    </button>
    <RegionMap standings={summary.standings} is_plain={true}/>
    <div class="words">
      <h3>
        if is_elsewhere { "Elsewhere: " }
        {wording.regions(summary.confirmed_in)}
      </h3>
      for position, proposal in summary.card.proposals key position {
        <p>
          {caption(entry, proposal.description, position > 0)}
          {wording.form(proposal.description)}
          <small>{proposal.description.users}</small>
        </p>
      }
    </div>
  </article>
}

// Gives a description's own word and translation, wherever its entry's heading doesn't.
fn caption(entry: Entry, description: Description, is_merged: Bool) -> Text {
  word = "{if is_merged { "Also " } else { "" }}“{description.meaning}”"
  if entry.translations().size > 1 and not description.translation.is_blank() {
    return "{word} ({description.translation}): "
  }

  if is_merged or description.meaning != entry.name { "{word}: " } else { "" }
}
