# Community Sign Entry Board

A board on which Deaf editors take proposed signs of Libras, Brazilian Sign Language, from proposal
to dictionary. It works out where each sign is confirmed and whom to ask next, spots a sign that's
been described twice, and keeps regional variants side by side. It runs in the browser, with no
server. It's written in Stet, whose pages are experimental, and has been tried only in Chromium.

    stet run --watch    # serves it at http://127.0.0.1:8080
    stet release        # writes the site to site/dist, which works from any folder of a host

## Using it

Choose who you are at the top. The first visit opens an example, whose people and signs are made up.

- **Board.** Propose a sign in your own words, and it's sketched from them. Open a card to confirm
  it, see its map, discuss it and publish it. A card that's ready can be dragged to the next column.
  If no region is ticked, or just the previous person's, a change of "Proposed by" ticks just the new
  person's. So does going back to a half-written proposal as someone else.
- **Compare.** A *likely duplicate* has the same meaning and the same handshape, location, movement
  and facial expression. A *close variant* differs in one of those four, and an *other variant* in
  more. A *look-alike* means something else, and differs in one at most. Duplicates can be merged or
  kept apart, and a merged card can be separated again.
- **Dictionary.** The published signs, for all of Brazil or for one region, to read or print.
- **People.** Who's from where, what waits for each of them, and how many confirmations are needed.
- **Glossary.** Which words mean the same, and how each is drawn. Cards are compared through it. Enter
  adds just the name that you typed. To add a suggestion, click it, or choose it with the arrows first.

A search on the Board or in the Dictionary finds a card that has each word that you type, or part of
one, with or without accents. Every glossary name for its meaning and its four parts counts.

The board is saved in this browser alone. The folder button downloads it, opens a file in its place,
or brings in a file's work, as below. There are no accounts, so the page trusts you to be who you
say. It refuses a name that's taken, but can't know one person under two names until you join them,
as below. On another board you're nobody until you choose, unless you've added its first contributor
or it's the example.

A half-written note or proposal is saved too, and shared by the browser's tabs, but a correction
isn't until you save it. Undo goes back 50 changes, and is cleared by a reload or another tab's
change. If the saved board can't be read, the folder button goes on offering its text.

Saving a correction or a new name changes only the fields that differ from when that form was opened,
so what another tab has saved meanwhile stays. If both edited one field, the later Save stands. "Where
it's used" is one field.

## Bringing in another region's copy

"Bring in a board file" adds a file's work to the board here. A preview first shows what's new, which
signs become confirmed where, and what's left out and why. Accepting does just that, as one step of
Undo, and you stay who you are. If another tab has changed the board meanwhile, nothing is brought in
until you've seen the preview again. With 2,000 cards on each side, the preview took about 2 seconds
on a desktop, and accepting about 5, most of it to draw the board.

**A file doesn't say what was withdrawn.** So an old copy offers again a card that was withdrawn or
reworded here, or an answer that was taken back, and the page can't tell those from new work. Untick
them in the preview, each time. A card's answers and notes go with it. People, notes and glossary
words can't be unticked, and what was withdrawn only in the file stays here. Pairings aren't
remembered either.

- **People.** The same name is the same person, and the file is refused if their regions differ.
  A name that was joined away here is the entry that has its work, as below. Anyone else is new,
  unless you pair them with a contributor from their region who is paired with nobody else. That's
  preselected when just one such name differs only in accents or apostrophes.
- **Descriptions.** Two are the same when one person proposed both, with the same meaning and four
  parts, word for word. Several that fit are paired off in order. One that's here keeps its card,
  progress and other details. A new one gets its own card, even if the file had merged it, and keeps
  its progress up to Discussed. Cards that the file keeps apart are kept apart if either is new.
- **Answers** go to the description that they were given to. One is left out if that person had
  already answered the card here, or proposed any of its descriptions, or if the file would give them
  opposite answers on it. The required number stays this board's.
- **Notes** go to each card that has one of their card's descriptions, after its own, unless it
  already had one with that author and text. A question that's here stays open or settled.
- **Glossary.** A word that's lacking here joins the group of the first word in its own group that
  this glossary has, or else its group comes whole, with its drawing. Words that are here keep their
  groups, usual words and drawings.

Bringing in the board's own download, or the same file again with the same choices, changes nothing.

**What was unticked isn't saved, which is a limit for identical descriptions.** Say that a file has
Iara's rio twice, word for word, and you untick the first and bring in the second. Next time they're
paired off in order, so the preview offers the second as new, and offers the first one's answers and
notes for the card here. The first can't be unticked again, and nor can its notes.

## Joining two entries for one person

In People, choose "Same person as…" in the menu of the entry that goes, and pick the one that stays,
which keeps its name, its region and its place. The page says how many proposals, answers and notes
will move. Joining gives them all to the entry that stays, as one step of Undo. If you were the entry
that goes, you're now the one that stays, and Undo gives you back the one that you were.

- **One person counts once, and never for their own sign.** So a card that both entries confirmed, or
  that one proposed and the other confirmed, has one confirmation fewer. It can lose a region that
  way, and even a published one can go back to Proposed, on hold. The page says so first, and
  names up to eight of the cards.
- **A confirmation of what's now your own description** is kept, but does nothing. It doesn't stop you
  from rewording or withdrawing the description, and goes if you do.
- **A join is refused if it would take an answer to another region.** Entries from two regions can be
  joined only while the one that goes has answered nobody else's description.
- **It's refused if the two disagree,** where one proposed or confirmed a card and the other said "Not
  this way" to it. The page names the cards, and the join can be made once that's taken back.
- The numbers count each description of a merged card, and a note on each card that shows it.

**The board remembers the name that goes,** and the entry that has its work, through later joins,
reloads and downloads. The name is free again, and is forgotten once someone here takes it, the join
is undone, or that entry is removed. Say that Iarinha was joined to Iara in just one of two copies.

- **If it was here,** a file's Iarinha is taken as Iara, as if the same join had first been made in
  the file, and the preview says so. If that join would be refused there, so is the file, and the page
  names the two and the cards that are in the way.
- **If it was in the file,** and both names are still listed here, the file is refused. Join them here
  first, or rename one if they're different people. That goes for any two names that the joins of the
  two copies, or your pairing, make one person.

**Names can't settle the rest, and these are limits.** Each can count someone twice or double their
work, or give it to the wrong person, so read the preview.

- *A name that's reused.* Once someone here has taken Iarinha, a file's Iarinha is that person. And
  until then, any file's Iarinha is Iara, even if she's someone else.
- *A name that's changed.* An entry that was renamed in just one copy is taken for someone else. Give
  it one name in both first, or pair it where the preview lets you. The file's Iara also has to be
  paired by hand if only Iarinha is listed here.
- *A name that each copy has joined to someone different.* Its work goes to both, with no warning.
- *A join from before the page remembered them* isn't on record. To record it, add the old name in
  People and join it again. What a file has already doubled stays doubled.
- *A third copy* doesn't learn of a join by bringing in a file that has made it, as it would by
  opening that file.

## The rules, and what's proved

The points under each rule are proved for every board, in site/src/rules, unless they say that
they're only tested. A *change* is any edit to the board, including a kind that's added later. "Where
the proofs stop", below, gives the gaps that the rules share.

A *description* is one person's proposal, and a card has several once duplicates are merged. Two
*read alike* if the glossary gives them the same meaning and four parts. A *move* takes a card to
another column. A card is *on hold* if it was discussed or published, but no region confirms it now.

**A sign is confirmed for a region only by the required number of different contributors from there,
excluding its proposer.**
- The people who count for a region are just those from there who confirmed the sign and proposed
  none of its descriptions, each once.
- A region is confirmed just when there are enough of them, and a card is out of Proposed just when
  some region is.
- No change gives a contributor another region. The required number changes only when it's set.
- Every proposal, answer and note belongs to someone on the list. That's checked on every load, on
  bringing in a file and whenever someone is removed. Someone who's added in People starts with none.
- Any contributor but a proposer can answer a card. That sets their own answer, and nobody else's.
- A new or changed answer to a merged card belongs to the first of its descriptions that someone from
  the answerer's region proposed, or else to the one that the card shows. Other answers stay put.
- Only answering or bringing in a file adds a confirmation. It stays with the words that it was given
  to, and only a join hands it to another entry.
- An answer goes only if its owner changes it or takes it back, or if the proposer rewords or
  withdraws a sign that nobody else confirms. "Not this way" stays if the new words read alike.

**Merging duplicates never counts a contributor twice.**
- After a merge, a region's count is the number of its people who confirmed either card and proposed
  neither.
- Two cards are merged just when they read alike, they aren't kept apart, nobody who uses one has
  said "Not this way" to the other, no region would lose its confirmation, and no open question is
  in the way, as below. That's checked on every merge.
- Merge and Separate carry each description as it is, with its own answers and progress.
- A merged card has every note of either card, and none more often than one of them had it.

**A widespread variant never removes or replaces a local one.**
- Descriptions that differ in any part, going by the glossary, are never on one card. That's checked
  on every merge, change to the glossary, file that's brought in and load.
- No change removes or rewords a description, except its proposer's own correction or withdrawal.
  While anyone else confirms it, they can't withdraw it, or change its meaning or its four parts.
- Answering a card, discussing it or moving it leaves every other card as it was.
- You can unpublish a card just when your region confirms it and it has no protected description. A
  published description is protected from you if, on a card of its own, another region would confirm
  it and yours wouldn't. So descriptions that are confirmed only together aren't protected.
- Cards that are kept apart stay so until the editors reconsider, through merges and separations too.
- A region's dictionary has every card that's published and confirmed there, ahead of its variants
  from elsewhere. No dictionary has a card that isn't published.

**A sign is published only once it's been discussed.**
- A card is in Published just when a region confirms it and one of its descriptions has been
  published. So only one of them need have been discussed: a duplicate that's merged with a published
  sign enters the dictionary with it, for its own regions too.
- Only a move takes a description forward, though a new one from a file can arrive as discussed.
- A contributor can move a card from Confirmed to Discussed just when it has a note. They can move it
  into Published just when it's in Discussed, with no open question and no likely duplicate. No other
  move takes a description forward.
- No move or merge newly publishes a sign that has an open question. So if just one of two cards has
  been published, even if it's now on hold, they can't be merged while either has one. A card that's
  on hold can still return to Published with a question open.
- A question stays open until it's settled, or its card is withdrawn. It can be settled just by
  whoever asked it, or by a contributor who proposed none of the card's descriptions. So a proposer
  can't settle someone else's question about their own sign.

**Bringing in a file only adds to the board, and invents no answer.**
- It never removes or changes a contributor, description, answer or note that's here. Whoever had
  answered or proposed a card has just the answers on it that they had.
- A card stays confirmed wherever it was, and if it was confirmed anywhere it stays in its column. So
  no sign leaves a region's dictionary. A new card has one description, which isn't published.
- Every answer afterwards was given by that person to those very words, here or in the file.
- A name that was joined away here becomes the entry that has its work, and doesn't return to the
  list. So an answer that the file has under that name counts only as that entry's.
- Each of the file's other people becomes the contributor here who has their name, or else the one
  that the editor chose, or else a newcomer. No two of them become one, and each keeps their region.
- A file that can be read is refused just when one of its names is from another region here; when it
  has joined a name that's listed here to someone who is another entry here; or when making this
  board's joins in it would take an answer to another region, or join two who disagree about a card.
- These say what can't happen. Only tested are that all of the file's new work does come in, and
  only what's ticked; that a joined person's cards and notes aren't doubled; how notes, the glossary
  and keeping apart carry over; that a second try changes nothing; and what the preview lists and
  preselects. Random copies that have drifted apart are compared with a plain model, and those that
  differ by joins with the same joins made in the file.

**A join loses no description or note, rewords none, and changes nobody else's work.**
- Every description keeps its words, its card and its progress. Every note keeps its text and its
  place, and a question stays open or settled.
- What the entry that goes proposed, answered and wrote is then the other's, and an answer that both
  gave to one description is one answer. Everyone else has just the work that they had.
- That entry leaves the list, and the rest keep their names, regions and order.
- Its name, and any that had been joined to it, then lead to the entry that stays. No change forgets
  one, but for giving someone that name or removing that entry, and only a join adds one.
- No region gains a confirmation. A card can lose one at most, only in the region of the entry that
  stays, and only if each of the two proposed or confirmed it. That can be enough to take a published
  sign out of that region's dictionary.
- Two entries on the list are refused just when they disagree about a card, or an answer would go to
  another region. A refusal changes nothing.
- Only tested are the numbers and warnings that the page gives first, and who you are afterwards.

**What the screens are given.**
- Every card on the board has one summary, with its true stage and confirmed regions.
- The people to ask are just those who have neither proposed nor answered the card, from the regions
  where it's reported and not yet confirmed.
- The likely duplicates are just the pairs that read alike and aren't kept apart.
- Comparing two descriptions classes them as variants or look-alikes just as "Using it" says.
- A board that the page made passes the checks on loading, unchanged, unless its ids are running out.

**Where the proofs stop.**
- They count entries in People, and not human beings. Someone with two entries counts twice, and can
  confirm their own sign. Bringing in a file can cause that, within the limits on names above. A
  file's work also goes to whoever has its author's name here, even a newcomer.
- They take the glossary as it is, so two words that were joined by mistake read alike. How words and
  names are matched, and how the glossary is edited, is only tested.
- Undo, opening a file and another tab replace the whole board, so the rules about changes don't
  cover them. It's proved that opening a file or starting afresh takes a yes, though new code could
  replace the board another way.
- A file is refused if it repeats a name, lists one that it has joined away, names someone who isn't a
  contributor, has two variants on one card, or has ids that clash or are running out. The page trusts
  any other, so one that was edited by hand can give a real contributor an answer, give a card a stage,
  or leave a name or a part blank.
- They say nothing of a change that crashes or never finishes.

**These are also only tested:** that fair proposals, corrections, withdrawals, notes, reopened
discussions and changes to the people are accepted; that variants and look-alikes are all listed,
under the right heading; the JSON itself, and reading boards and glossaries from earlier versions;
that the screens pass the right board, person and words to the rules; that the glossary gains only
names that were typed or chosen; that a correction changes only what was edited; a proposal's regions;
searching, dragging, saving, files, unsent text and Undo; and all that's drawn. Random sessions compare
the cards, the glossary and searches with plain models, and check that you stay who you chose.

## Where the brief was silent

- The regions are Brazil's five. Two confirmations are needed at first, and that can be 1 to 9.
- Anyone can confirm a sign for their own region, even one that its proposer didn't name. Someone who
  answers "Not this way" is no longer asked, and doesn't cancel anyone's confirmation.
- A tile joins the people to ask with "and" when every one of them is needed, and otherwise with "or".
  It names any region that has too few people left to confirm the sign.
- A card becomes Confirmed by itself. Discussed needs a note, and Published needs every question to
  be settled and every likely duplicate to be merged or kept apart.
- A proposer may write the only note, publish, and correct a translation. A sign that's reworded has
  to be discussed again, even if it reads alike. Changing it and changing it back clears every
  "Not this way".
- A card that loses its last region, as when the required number rises, goes back to Proposed "on
  hold". It returns to where it was once it's confirmed again.
- Anyone from a region that confirms an unmerged card can unpublish it everywhere. A description
  that's confirmed nowhere by itself doesn't hold a merged card, and nor do several that are confirmed
  only together. That's a limit: another region can merge in a duplicate and unpublish them all.
  Anyone can put a card on hold, by raising the required number, by separating descriptions that
  only confirm it together, or by joining two entries that it depends on.
- Both proposers of a merged sign are excluded. The merged card shows the older wording, keeps the
  other under it, and takes the further stage of the two, counting one that's on hold. So a duplicate
  of a published sign is in the dictionary with it, even if it's undiscussed, while they're merged.
- On Separate, each side has the stage that it came with, or that the merged card was moved to.
  A side that's confirmed nowhere by itself may be left on hold. Both sides keep the whole
  discussion, and are kept apart from each other and from whatever the merged card was. A card that
  the first version of the page merged has only one stage on record, which both sides get.
- A question that's asked about a published sign doesn't unpublish it. One that's settled on just one
  of two separated cards is listed both ways if they're merged again, and so is still open.
- A dictionary entry is headed by the glossary's usual word and all of its translations. A sign gives
  its own word or translation where the heading leaves that unclear.
- Two cards can't be merged while someone uses one and says that the other isn't how they sign it.
  Two terms can't be joined while they have different drawings. A name that's taken out of a group
  leaves the drawing with the group. A comma ends a name there, unless it's in double quotes.
- In bringing in a file, a word that's only on a card counts as lacking from the glossary, so it can
  join a group. No pairing is preselected if two of the file's names fit one here. A description is
  listed as published only in the file if it was published itself, and not if it was only merged into
  a card that was. Two of the file's cards that share a discussion bring it once, as in a merge.
- A meaning is its Portuguese word alone, so homonyms are written as "manga (fruta)".
- Accents count in a meaning, since *avó* isn't *avô*, but not in the other parts. The marks ’ and '
  count as one in all five, and a card shows what was typed. If an older glossary has one word with
  each mark, it's read as one word, and their groups become one.
- The page's own words are in English. A sketch shows one hand, and is only an aid to memory.

## Limits

- A browser that's killed can lose minutes of work on a large board.
- Copies of the site in two folders of one host share one board.
- A note is cut at 1,000 characters, with no message.
- Capitals and hyphens don't count in a meaning, so *pão-duro* reads like *Pão duro*. "Letra C" reads
  like "Letra Ç".
- A name that's added to a glossary group brings its whole group, and leaves alone when it's removed.
- The preview doesn't show a file's corrected details, or the answers that it took back.
- A refused drag is announced to a screen reader as dropped.
- After a join, a merge's preview can warn about someone who already doesn't count.

## The code

site/src/rules has the rules, with no vars or views, and those for bringing in a file are in its
incoming/. state.stet holds the saved board, unsent_notes.stet what's been typed on its cards, and
views/ has the screens. To check it all, run `stet prove --thorough` and
`stet test --thorough --scripts`.

It uses Stet's look, sortable, data_table, undo, icons, avatar, the file button of uploads, and the
dialog, toasts, tabs, menus, tooltips and combobox widgets. Compare doesn't use data_table, since it
shows two cards and has no rows to sort, or diff_view, which compares documents and code. The
preview of a file leaves diff_view for that reason too. It uses only data_table's pagination, since
its lists are sentences with no columns, and a table would make each a tall card on a phone.
The glossary's MultiSelect always has its first option active, so that option is what was typed.
"Same person as…" picks from a plain list and not a combobox, as "You are" does, since the entry's
own region comes first and a phone has a good picker for that.
