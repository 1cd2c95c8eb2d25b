# Community Sign Entry Board

A board on which Deaf editors take proposed signs of Libras, Brazilian Sign Language, from proposal
to dictionary. It works out where each sign is confirmed and whom to ask next, spots a sign that's
been described twice, and keeps regional variants side by side. It runs in the browser, with no
server. It's written in Stet, whose pages are experimental, and has been tried only in Chromium.

    stet run --watch    # serves it at http://127.0.0.1:8080
    stet release        # writes the site to site/dist, which works from any folder of a host

## Using it

Choose who you are at the top. The first visit opens an example, whose people and signs are made up.

- **Board.** Propose a sign in your own words, and it's sketched from them. Open a card to confirm
  it, see its map, discuss it and publish it. A card that's ready can be dragged to the next column.
- **Compare.** A *likely duplicate* has the same meaning and the same handshape, location, movement
  and facial expression. A *close variant* differs in one of those four, and an *other variant* in
  more. A *look-alike* means something else, and differs in one at most. Duplicates can be merged or
  kept apart, and a merged card can be separated again.
- **Dictionary.** The published signs, for all of Brazil or for one region, to read or print.
- **People.** Who's from where, what waits for each of them, and how many confirmations are needed.
- **Glossary.** Which words mean the same, and how each is drawn. Cards are compared through it.

The board is saved in this browser alone. The folder button downloads it or opens a file, which
replaces the board and isn't combined with it. There are no accounts, so the page trusts you to be
who you say. It refuses a name that's taken, but can't know one person under two names.

## The rules, and what's proved

These are proved for every board, in site/src/rules, for calls that return.

**A sign is confirmed for a region only by the required number of different contributors from there,
excluding its proposer.**
- The people who count for a region are just those from there who confirmed the sign and proposed
  none of its descriptions, each once.
- A region is confirmed just when there are enough of them, and a card is out of Proposed just when
  some region is.
- No change to the board gives a contributor another region.

**Merging duplicates never counts a contributor twice.**
- After a merge, a region's count is the number of its people who confirmed either card and proposed
  neither.
- A merge never costs a region its confirmation. That's checked on every merge, which is refused if
  it would.

**A widespread variant never removes or replaces a local one.**
- Descriptions that differ in any part, going by the glossary, are never on one card. That's checked
  on every merge, change to the glossary and load.
- No change removes or rewords a description, except its proposer's own correction or withdrawal.
  While anyone confirms it, they can't withdraw it, or change its meaning or its four parts.
- Answering a card or moving it to another column leaves every other card as it was.
- Only someone from a region that confirms a published sign can move it back to another column.
- The dictionary's entries for a region have every published sign that they're given for it, and
  put those ahead of the variants from elsewhere.

It's also proved that moving a card into Published needs it to be in Discussed, with no open question.

**These are only tested:** that fair changes are accepted, which random sessions compare with a plain
model; how words are matched and joined in the glossary; where close variants and look-alikes end;
that the list of whom to ask is complete; that a likely duplicate holds up publication; the code that
takes the board to the dictionary and the screens; dragging, saving, files and Undo; and all that's
drawn. Undo and opening a file replace the whole board, so the rules about changes don't cover them.

## Where the brief was silent

- The regions are Brazil's five. Two confirmations are needed at first, and that can be 1 to 9.
- Anyone can confirm a sign for their own region, even one that its proposer didn't name. Someone who
  answers "Not this way" is no longer asked, and doesn't cancel anyone's confirmation.
- A card becomes Confirmed by itself. Discussed needs a note, and Published needs every question to
  be settled and every likely duplicate to be merged or kept apart.
- A card that loses its last region, as when the required number rises, goes back to Proposed "on
  hold". It returns to where it was once it's confirmed again.
- Both proposers of a merged sign are excluded. The merged card shows the older wording, keeps the
  other under it, and takes the further stage of the two.
- Two cards can't be merged while someone uses one and says that the other isn't how they sign it.
  Two terms can't be joined while they have different drawings.
- Accents count in a meaning, since *avó* isn't *avô*, but not in the other parts.
- The page's own words are in English. A sketch shows one hand, and is only an aid to memory.

## The code

site/src/rules has the rules, with no vars or views. state.stet holds the saved board, and views/ has
the screens. To check it all, run `stet prove --thorough` and `stet test --thorough --scripts`.

It uses Stet's look, sortable, data_table, undo, icons, avatar, the file button of uploads, and the
dialog, toasts, tabs, menus, tooltips and combobox widgets. Compare doesn't use data_table, since it
shows two cards and has no rows to sort, or diff_view, which compares documents and code.
