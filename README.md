# Community Sign Entry Board

This page helps Deaf editors build a dictionary of Libras, Brazilian Sign Language. Each proposed
sign is a card, which moves through Proposed, Confirmed, Discussed and Published. The page works out
where each sign is confirmed and whom to ask next, spots a sign that's been described twice, and
keeps regional variants side by side. It runs in the browser, with no server and no accounts.

## Getting started

The page is written in Stet. This command serves it at http://127.0.0.1:8080.

    stet run --watch

The first visit opens an example board, whose people and signs are made up. You are Marina, from
Sudeste. Kenji has proposed a sign for *desculpa* and Bianca has confirmed it, so it needs one more
confirmation from Sudeste. These steps take it into the dictionary.

1. On the Board, open **desculpa** and choose **I sign it this way**. The card is now Confirmed.
2. Type `Same in Campinas.` under Discussion, and choose **Add note**.
3. Choose **Mark as discussed**, and then **Publish**. Close the card.
4. Go to **Dictionary**, and choose the region **Sudeste**. It has *aprender*, *desculpa* and *mãe*.
5. Choose **Sul**. It has just *aprender* and *mãe*, since nobody there has confirmed *desculpa*.

To begin your own work, choose **Start your own board**, add the contributors, and choose who you
are at the top. The page has five screens.

- On the **Board** you propose a sign in your own words, and it's sketched from them. Open a card to
  answer it, see its map, discuss it and publish it, or drag one that's ready to the next column.
- **Compare** lists the cards that are alike. Duplicates can be merged or kept apart.
- The **Dictionary** has the published signs, for all of Brazil or for one region, to read or print.
- **People** says who's from where, what waits for each, and how many confirmations are needed.
- The **Glossary** says which words mean the same, and how each is drawn.

The board is saved in this browser alone. The folder button downloads it, opens a file in its place,
or brings in the work from another region's copy. To put the page on a host, run `stet release`,
which writes a site to site/dist that works from any folder.

## What's proved, and what's only tested

These are proved for every board. The rules below mark each proved point with ✓.

- A sign is confirmed for a region only by the required number of different contributors from there,
  excluding its proposer.
- Merging duplicates never counts a contributor twice.
- A widespread variant never removes or replaces a local one.
- A card is published only once one of its descriptions has been discussed.
- Bringing in a file only adds to the board, and invents no answer.
- Joining two entries for one person loses no description or note, and changes nobody else's work.

Take everything without a ✓ as only tested. That includes how words and names are matched, that fair
proposals, corrections, withdrawals, notes, reopened discussions and changes to the people are
accepted, that a file's ticked work does all come in, saving and reading old boards, Undo and who
you are, searching, and all that the screens show or pass to the rules. Random sessions compare the
cards, the glossary, searches and files with plain models, and check that you stay who you chose.
[Where the proofs stop](#where-the-proofs-stop) gives the gaps. These two commands check it all.

    stet prove --thorough
    stet test --thorough --scripts

## The rules

A *description* is one person's proposal, and a card has several once duplicates are merged. Its
*four parts* are its handshape, location, movement and facial expression. Two descriptions *read
alike* if the glossary gives them the same meaning and four parts. An *answer* is a confirmation or
a "Not this way". A *move* takes a card to another column. A *change* is any edit to the board,
including a kind that's added later, and one that's refused leaves the board as it was (✓).

### People

- The regions are Brazil's five, and each contributor is from one. A name that's taken is refused.
- ✓ No change gives a contributor another region.
- ✓ Every proposal, answer and note belongs to someone on the list. That's checked on every load, on
  bringing in a file and whenever someone is removed. Someone who's added in People starts with
  none.
- The page trusts you to be who you say. On another board you're nobody until you choose, unless
  you've added its first contributor or it's the example.

### Proposing, correcting and withdrawing

- A proposal with nothing typed opens with just your region ticked. If no region is ticked, or just
  the previous person's, a change of "Proposed by" ticks just the new person's. So does going back
  to a half-written proposal as someone else.
- ✓ No change removes or rewords a description, except its proposer's own correction or withdrawal.
  While anyone else confirms it, they can't withdraw it, or change its meaning or its four parts.
- Nor can they while its card is a merged one, even if nobody confirms it. They can still correct
  the other details that the card shows, such as its translation.
- ✓ A sign that's reworded has to be discussed again, even if it reads alike. "Not this way" stays
  if the new words read alike, and otherwise goes.

### Confirming

- ✓ The people who count for a region are just those from there who confirmed the sign and proposed
  none of its descriptions, each once. So "Not this way" doesn't cancel anyone's confirmation.
- ✓ A region confirms a sign just when it has the required number of them, and a card is out of
  Proposed just when some region does. That number changes only when it's set.
- The required number is 2 at first, and can be 1 to 9.
- A card becomes Confirmed by itself. One that loses its last region, as when the required number
  rises, goes back to Proposed. If it had been discussed or published it's *on hold*, and returns to
  where it was once it's confirmed again.
- ✓ Any contributor but a proposer can answer a card, even from a region that its proposer didn't
  name. That sets their own answer, and nobody else's.
- ✓ Only answering or bringing in a file adds a confirmation. It stays with the words that it was
  given to, and only a join hands it to another entry.
- ✓ An answer goes only if its owner changes it or takes it back, or if the proposer rewords or
  withdraws a sign that nobody else confirms.
- ✓ The people to ask are just those who have neither proposed nor answered the card, from the
  regions where it's reported and not yet confirmed.
- A tile joins the people to ask with "and" when every one of them is needed, and otherwise with
  "or". It names any region that has too few people left to confirm the sign.
- ✓ The screens are given one summary of every card, with its true stage and confirmed regions.

### Discussing and publishing

- ✓ A contributor can move a card from Confirmed to Discussed just when it has a note. They can move
  it into Published just when it's in Discussed, with no open question and no likely duplicate. So a
  proposer may write the only note, and publish. No other move or change takes a description
  forward, though a new one from a file can arrive as discussed.
- ✓ A card is in Published just when a region confirms it and one of its descriptions has been
  published.
- ✓ No move or merge newly publishes a sign that has an open question. A question that's asked about
  a published sign doesn't unpublish it, and a card that's on hold can return to Published with one
  open.
- ✓ A question stays open until it's settled, or its card is withdrawn. It can be settled just by
  whoever asked it, or by a contributor who proposed none of the card's descriptions.
- ✓ You can unpublish a card, everywhere, just when your region confirms it and it has no protected
  description. A published description is protected from you if, on a card of its own, another
  region would confirm it and yours wouldn't.
- ✓ Answering a card, discussing it or moving it leaves every other card as it was.

### Comparing, merging and separating

- ✓ The *likely duplicates* are just the pairs of cards that read alike and aren't kept apart.
- ✓ A *close variant* has the same meaning and differs in one of the four parts, and an *other
  variant* in more. A *look-alike* means something else, and differs in one at most. That Compare
  lists them all, each under its heading, is only tested.
- ✓ Descriptions that don't read alike are never on one card. That's checked on every merge, change
  to the glossary, file that's brought in and load.
- ✓ Two cards are merged just when they read alike, they aren't kept apart, nobody who uses one has
  said "Not this way" to the other, no region would lose its confirmation, and no open question is
  in the way. One on either card is in the way if just one of the two has been published, even if
  that's now on hold. All this is checked on every merge.
- ✓ After a merge, a region's count is the number of its people who confirmed either card and
  proposed neither. The card has every note of either, and none more often than one of them had it.
- ✓ Merge and Separate carry each description as it is, with its own answers and progress. So on
  Separate, each side has the stage that it came with, or that the merged card was moved to, though
  one that's confirmed nowhere by itself may be left on hold. Both sides keep the whole discussion.
- A merged card shows the older wording, keeps the other under it, and takes the further stage of
  the two, counting one that's on hold. So while they're merged, a duplicate of a published sign is
  in the dictionary with it, for its own regions too, even if it's undiscussed.
- ✓ A new or changed answer to a merged card belongs to the first of its descriptions that someone
  from the answerer's region proposed, or else to the one that the card shows. Other answers stay
  put.
- A question that's settled on just one of two separated cards is listed both ways if they're merged
  again, and so is still open.
- ✓ Cards that are kept apart stay so until the editors reconsider, through merges and separations
  too. The sides of a separation are kept apart from each other, and from whatever the merged card
  was.

### The dictionary, searching and the glossary

- ✓ A region's dictionary has every card that's published and confirmed there, ahead of its variants
  from elsewhere. No dictionary has a card that isn't published.
- An entry is headed by the glossary's usual word and all of its translations. A sign gives its own
  word or translation where the heading leaves that unclear.
- A search on the Board or in the Dictionary finds a card that has each word that you type, or part
  of one, with or without accents. Every glossary name for its meaning and its four parts counts.
- A meaning is its Portuguese word alone, so homonyms are written as "manga (fruta)". Accents count
  in a meaning, since *avó* isn't *avô*, but not in the four parts. The marks ’ and ' count as one
  in all five, and a card shows what was typed.
- In the glossary, Enter adds just the name that you typed. A comma ends a name too, unless it's in
  double quotes. To add a suggestion, click it, or choose it with the arrows first.
- Two terms can't be joined while they have different drawings. A name that's taken out of a group
  leaves the drawing with the group.

### Joining two entries for one person

In People, choose "Same person as…" in the menu of the entry that goes, and pick the one that stays.
The page first says how many proposals, answers and notes will move, counting each description of a
merged card, and a note on each card that shows it. It names up to eight of the cards that will lose
a confirmation or a region, or that the two disagree about. The join is one step of Undo. If you
were the entry that goes, you're now the one that stays, and Undo gives you back the one that you
were, unless you've chosen who you are since.

- ✓ What the entry that goes proposed, answered and wrote is then the other's, and an answer that
  both gave to one description is one answer. Everyone else has just the work that they had.
- ✓ Every description keeps its words, its card and its progress. Every note keeps its text and its
  place, and a question stays open or settled.
- ✓ The entry that goes leaves the list, and the rest keep their names, regions and order.
- ✓ No region gains a confirmation. A card can lose one at most, only in the region of the entry
  that stays, and only if each of the two proposed or confirmed it, since one person counts once,
  and never for their own sign. That can put a published sign on hold, or out of that region's
  dictionary.
- A confirmation of what's now your own description is kept, but does nothing. It doesn't stop you
  from rewording or withdrawing the description, and goes if you do.
- ✓ A join of two entries on the list is refused in just two cases. One is that they're from
  different regions, and the one that goes has answered someone else's description. The other is
  that they disagree, where one proposed or confirmed a card and the other said "Not this way" to
  it, until that's taken back.
- ✓ The board remembers the name that goes. It, and any name that had been joined to it, then lead
  to the entry that stays. Only a join adds such a name, and no change forgets one, but for giving
  someone that name or removing that entry.
- The name is free again. It's remembered through reloads and downloads, and undoing the join
  forgets it.

### Bringing in another region's copy

"Bring in a board file" adds a file's work to the board here. A preview first shows what's new,
which signs become confirmed where, and what's left out and why. You can untick a new answer, or a
new card, whose answers and notes go with it. Accepting does just what the preview shows, as one
step of Undo, and you stay who you are. If another tab has changed the board meanwhile, nothing is
brought in until you've seen the preview again. Bringing in the board's own download, or the same
file again with the same choices, changes nothing.

✓ Each of the file's people is the first of these that fits. Apart from the first kind, no two of
them become one, and each keeps their region.

1. A name that was joined away here is the entry that has its work, and doesn't return to the list.
   Its answers count only as that entry's.
2. A name that's listed here is that contributor.
3. Someone whom you pair with a free contributor from their region is that contributor.
4. Anyone else is a newcomer.

A contributor is free if they're paired with nobody else. A pairing is preselected when just one
such name differs only in accents or apostrophes, unless two of the file's names fit it. The preview
says whose name was joined away, and their work comes in as if the same join had first been made in
the file, so their cards and notes aren't doubled.

✓ A file that can be read is refused in just these cases.

1. One of its names is from another region here.
2. It has joined a name that's listed here to someone who is another entry here.
3. Making this board's joins in it would take an answer to another region, or join two who disagree.

The page gives only the first that applies, and names the people and any cards that are in the way.
The second goes for any two names that the joins of the two copies, or your pairing, make one
person. Join them here first, or rename one if they're different people.

- ✓ Bringing in a file never removes or changes a contributor, description, answer or note that's
  here, or the required number. Whoever had answered or proposed a card has just the answers on it
  that they had.
- ✓ A card stays confirmed wherever it was, and if it was confirmed anywhere it stays in its column.
  So no sign leaves a region's dictionary. A new card has one description, which isn't published.
- ✓ Every answer afterwards was given by that person to those very words, here or in the file.
- Two descriptions are the same when one person proposed both, with the same meaning and four parts,
  word for word. Several that fit are paired off in order. One that's here keeps its card, progress
  and other details. A new one gets its own card, even if the file had merged it, and keeps its
  progress up to Discussed. Cards that the file keeps apart are kept apart if either is new.
- The preview lists a description as published only in the file if it was published itself, and not
  if it was only merged into a card that was.
- An answer goes to the description that it was given to. It's left out if that person had already
  answered the card here, or proposed any of its descriptions, or if the file would give them
  opposite answers on it.
- A note goes to each card that has one of its card's descriptions, after that card's own, unless it
  already had one with that author and text. Two of the file's cards that share a discussion bring
  it once, as in a merge. A question that's here stays open or settled.
- A word that this glossary lacks, even one that's on a card here, joins the group of the first word
  in its own group that this glossary has. Otherwise its group comes whole, with its drawing. Words
  that are here keep their groups, usual words and drawings.

### Saving, tabs and Undo

- A half-written note or proposal is saved, and shared by the browser's tabs. A correction isn't
  until you save it.
- Saving a correction or a new name changes only the fields that differ from when that form was
  opened, so what another tab has saved meanwhile stays. If both edited one field, the later Save
  stands. "Where it's used" is one field.
- Undo goes back 50 changes, and is cleared by a reload or another tab's change.
- ✓ Opening a file or starting afresh takes a yes.
- ✓ A board that the page made passes the checks on loading, unchanged, unless its ids are running
  out.
- A file can't be read if it repeats a name, lists one that it has joined away, names someone who
  isn't a contributor, has two variants on one card, or has ids that clash or are running out. If
  the saved board can't be read, the folder button goes on offering its text.
- Boards from earlier versions of the page still open. A card that the first version merged has only
  one stage on record, which both sides get on Separate. If an older glossary has one word with ’
  and with ', it's read as one word, and their groups become one.

## Limits

### In the browser

- Stet's pages are experimental, and this one has been tried only in Chromium.
- A browser that's killed can lose minutes of work on a large board.
- Copies of the site in two folders of one host share one board.
- With 2,000 cards on each side, a file's preview took about 2 seconds on a desktop, and accepting
  it about 5, most of it to draw the board.
- The page's own words are in English. A sketch shows one hand, and is only an aid to memory.
- A refused drag is announced to a screen reader as dropped.

### On cards and in the glossary

- A note is cut at 1,000 characters, with no message.
- Capitals and hyphens don't count in a meaning, so *pão-duro* reads like *Pão duro*. The handshape
  "Letra C" reads like "Letra Ç".
- A name that's added to a glossary group brings its whole group, and leaves alone when it's
  removed.
- A proposer who changes a sign and changes it back clears every "Not this way".
- A description that's confirmed nowhere by itself isn't protected, and nor are several that are
  confirmed only together. Another region can merge in a duplicate and unpublish them all.
- Anyone can put a card on hold, by raising the required number, by separating descriptions that
  only confirm it together, or by joining two entries that it depends on.
- After a join, a merge's preview can warn about someone who already doesn't count.

### In bringing in a file

- A file doesn't say what was withdrawn. So an old copy offers again a card that was withdrawn or
  reworded here, or an answer that was taken back, and the page can't tell those from new work. What
  was withdrawn only in the file stays here.
- The preview doesn't show a file's corrected details, or the answers that it took back.
- People, notes and glossary words can't be unticked.
- Ticks and pairings aren't remembered, so they have to be made each time. That matters most for
  identical descriptions. Say that a file has Iara's rio twice, word for word, and you untick the
  first and bring in the second. Next time they're paired off in order, so the preview offers the
  second as new, and offers the first one's answers and notes for the card here. The first can't be
  unticked again, and nor can its notes.

### In telling people by their names

The page can't know one person under two names until you join them. Until then they count twice, and
can confirm their own sign. Each of the limits below can also count someone twice, double their work
or give it to the wrong person, so read a file's preview. Say that Iarinha was joined to Iara in
just one of two copies.

- A file's work goes to whoever has its author's name here, even a newcomer. So once someone here
  has taken Iarinha, a file's Iarinha is that person. Until then, any file's Iarinha is Iara, even
  if she's someone else.
- An entry that was renamed in just one copy is taken for someone else. Give it one name in both
  first, or pair it where the preview lets you. The file's Iara also has to be paired by hand if
  only Iarinha is listed here.
- If each copy has joined one name to someone different, its work goes to both, with no warning.
- A join from before the page remembered them isn't on record. To record it, add the old name in
  People and join it again. What a file has already doubled stays doubled.
- A third copy doesn't learn of a join by bringing in a file that has made it, as it would by
  opening that file.

### Where the proofs stop

- They count entries in People, and not human beings.
- They take the glossary as it is, so two words that were joined by mistake read alike.
- Undo, opening a file and another tab replace the whole board, so the rules about changes don't
  cover them. New code could also replace the board without asking for a yes.
- The page trusts any file that passes the checks on loading. So one that was edited by hand can
  give a real contributor an answer, give a card a stage, or leave a name or a part blank.
- They say nothing of a change that crashes or never finishes.

## The code

These paths are under site/src.

| Path | What it holds |
|-|-|
| rules/ | The rules and their claims, with no vars or views. board/ has each change to a board. |
| rules/incoming/ | Bringing in a file. contributors.stet says who its people are, and file_refusal.stet why it's refused. |
| workspace.stet, state.stet | What's saved, and the board that's open. |
| changes.stet, history.stet | Making a change, and Undo and Redo. |
| identity.stet | Who you are, including after a join and its Undo. |
| opened_card.stet, unsent_notes.stet | The card that's open, and what's been typed on each. |
| views/ | The screens and dialogs, which put what the rules found into words. |

A feature's tests are beside its code, so those of views/correcting.stet are in
views/correcting.tests. A .tests file with no such neighbor spans several features, as large.tests
does, or holds a plain model. The steps that tests share are in helpers.tests for the page, and in
rules/fixtures.tests for a board.

The page uses Stet's look, sortable, data_table, undo, icons, avatar, the file button of uploads,
and the dialog, toasts, tabs, menus, tooltips and combobox widgets. Compare doesn't use data_table,
since it shows two cards and has no rows to sort, or diff_view, which compares documents and code.
The preview of a file leaves diff_view for that reason too. It uses only data_table's pagination,
since its lists are sentences with no columns, and a table would make each a tall card on a phone.
The glossary's MultiSelect always has its first option active, so that option is what was typed.
"Same person as…" picks from a plain list and not a combobox, as "You are" does, since the entry's
own region comes first and a phone has a good picker for that.
