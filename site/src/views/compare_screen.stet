// Lists the pairs of cards that resemble each other, by how they do.
import widgets/tabs
import ../rules/likeness { Likeness }
import ../state
import ./pair_card { PairCard }

const page_size = 20

table Shelf   | likeness: Likeness | label: Str          | about: Str {
  duplicates  | :duplicate         | "Likely duplicates" | "The same meaning and the same four parts, perhaps in other words. Merging pools their confirmations and keeps both descriptions."
  variants    | :close_variant     | "Close variants"    | "The same meaning, signed a little differently. Each keeps its own card and its own regions."
  others      | :other_variant     | "Other variants"    | "The same meaning, with two or more parts that differ. If those are only new words for known things, say so here."
  look_alikes | :look_alike        | "Look-alikes"       | "Signed alike, but with different meanings. These are worth a note for learners."
}

pub view CompareScreen() {
  var shelf = Shelf.duplicates
  var limit = page_size

  live pairs = state.similar_pairs.filter(pair => pair.likeness == @shelf.likeness)

  <div class="heading">
    <hgroup>
      <h1>"Same sign, or not quite?"</h1>
      <p>"Cards are compared part by part, through the glossary."</p>
    </hgroup>
  </div>
  <tabs.Tabs
    id="shelves"
    aria-label="Kinds of likeness"
    items={Shelf.all}
    selected={@shelf}
    on.select={(@shelf, @limit) = (value, page_size)}
  >
    view label(shelf) {
      "{shelf.label} ({state.similar_pairs.count(pair => pair.likeness == shelf.likeness)})"
    }
  </tabs.Tabs>
  <tabs.Panel id="shelves" class="shelf">
    <p class="muted">{@shelf.about}</p>
    for pair in @pairs[..min(@limit, @pairs.size)] key "{Int(pair.first)}-{Int(pair.second)}" {
      first = state.summary_of(pair.first) else continue
      second = state.summary_of(pair.second) else continue
      <PairCard first={first} second={second} likeness={pair.likeness}/>
    }
    if @pairs.is_empty() { <p class="empty">"There are none on the board now."</p> }
    if @pairs.size > @limit {
      <button on.click={@limit += page_size}>"Show more"</button>
    }
  </tabs.Panel>
}
