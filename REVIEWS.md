# Reviews

## 2027-01-09, a second review, of 3b414d4

I looked where the review below didn't, by driving the built site in Chromium with keys, mouse and
emulated touch. I tried searching; printing, in dark mode and over 23 pages; dragging by keyboard;
double clicks; accents typed by composition; Back after another tab's change; a withdrawal that
another tab overtakes; files that are cut short, doubled or have a byte order mark; pairing in a long
preview; two folders of one host; killing the browser; 400 people; and 5,000 cards, where an answer
takes about 2 seconds. No proved rule broke. The cases start from the example board, unless they say
otherwise.

### Bugs, worst first

**1. The dictionary's search can deny an entry whose heading is being typed.**
- *Input.* As Luzia, confirm macaxeira, write a note and mark it as discussed. Keep it apart from
  mandioca, and publish it. The dictionary now has an entry headed *mandioca*. Search it for `man`.
- *Right answer.* The entry *mandioca*. That's the word that a reader sees it listed under, and other
  entries are found by part of their heading or without its accents, as *mãe* is by `mã` and `mae`.
- *What it did.* It said "No published sign matches." for `man` and for `mandioc`, and found the entry
  once the whole word was typed.
- *Also seen.* Publish *jerimum*, and make *abóbora* its usual name. Then `abobora` finds nothing,
  though the entry is headed *abóbora*. So it's the signs that were proposed under a region's own word
  that seem to be missing.

**2. A refused drag is announced as done.** This one is only wording, for a screen reader or braille.
- *Input.* Focus the handle of triste, which has an open question. Press Space, Right and Space.
- *Right answer.* Only the refusal, since the card stays in Discussed.
- *What it did.* The live region said "Dropped triste (N, NE), 2 of 4 in Published.", beside the toast
  "Settle the open questions first."

**More on bug 1 of the review below,** which is still there. It needs no typing. In Glossary, under
Meaning, open *verde*, click the empty field and press Enter: *verde* now means *mandioca*. The list
of suggestions also covers most of Done, and a click on that button's middle joins *verde* to
*aprender*.

### For the owner to decide

I saw each of these happen.

1. **A browser that's killed loses minutes of saved work.** On a board of 2,000 cards that had just
   been loaded, I wrote four notes, waited three minutes and killed Chromium. All four were gone when
   it reopened. Closing it normally kept them. README.md says only that the board is saved.
2. **Two folders of one host share one board.** With the site in both /a/ and /b/, "Start your own
   board" in /b/ empties /a/ too, and the question doesn't mention it. README.md says that the site
   works from any folder, so someone might give each region a folder.
3. **A file's corrections and retractions are passed over in silence.** In a copy, Jurema changes
   pequi's translation and adds Norte, Otávio takes back his confirmation of verde, and mandioca and
   macaxeira are kept apart. The preview here says "Nothing in this file is new." README.md gives
   these limits, but nobody is shown that Sudeste's verde now rests on an answer that was taken back.
4. **Capitals and hyphens don't count in a meaning.** *Peru* (the country) and *peru* (turkey) are
   listed as variants. *pão-duro* (stingy) and *pão duro* (stale bread), with the same four parts,
   are likely duplicates. README.md names only accents and apostrophes.
5. **Giving a word its drawing hides the way to its duplicate.** Propose aprender as Mão fechada,
   Forehead, Opens and closes, Neutral. Compare offers "Same handshape, other words". Draw Mão fechada
   as Fist, and that button goes, and the glossary doesn't suggest Fist for it. The two cards stay
   close variants, with the same sketch.
6. **A name brings its whole group, but leaves alone.** Add `aipim` to *verde*, and mandioca and
   macaxeira come too, with no question. Remove aipim again, and *verde* still means *mandioca*.
7. **A printout doesn't say that it was searched.** Search for `mae` and print. It's headed "The
   dictionary", with one entry and no sign of the search.
8. **Changing "Proposed by" keeps the first person's region.** As Marina, open the form and choose
   Ingrid, from Sul. Sudeste stays ticked, so unless she notices, only Sudeste is asked.
9. **A pasted note is cut at 1,000 characters,** with no message.

## 2027-01-09, of 804a564

I read the rules, the claims and the screens, and drove the page by tests that aren't committed,
several of them in Chromium. I tried joins with merges, withdrawals and files from before and after
them; the glossary's fields; accents, emoji and SignWriting in terms; two tabs; full storage; a
hand-edited file; a phone's screen; a reordered board of 2,000 cards; and the limits that README.md
gives. No proved rule broke. Full storage is reported, and the work can still be downloaded. Each
case below starts from the example board.

### Bugs, worst first

**1. In the glossary, typing a name and pressing Enter can add a different word.**
- *Input.* Propose *país* and *papai*, both as Fist, Chin, Taps twice, Neutral. In Glossary, under
  Meaning, open *papai*. Type `pai` in "Other names for it", and press Enter.
- *Right answer.* *papai* gains the name *pai*, and *país* is untouched. The dialog says "Type a name
  and press Enter", and *país* (country) was neither typed nor chosen.
- *What it did.* It showed *país* as a suggestion, and Enter recorded that *papai* means *país*, with
  no question. *pai* wasn't added. The two cards became likely duplicates, and Merge put them on one
  card headed *país*, though SPEC.md has signs with different meanings told apart.
- *Also seen.* With *avó* on the board, typing `avô` for *vovô* adds *avó*, though README.md says
  "*avó* isn't *avô*". With *solteiro* proposed before *sol*, typing `sol` for *astro* adds
  *solteiro*, even though *sol* matches exactly. Typing `S` for a new handshape joins it to Fist. The
  more words a board has, the likelier this is. Undo takes it back, if someone notices.

**2. After a join, a merge's preview warns of a loss that won't happen.** This one is only wording.
- *Input.* Join Vítor to Ingrid, which leaves laranja hers, with Sul 0/2. As Marina, propose laranja:
  Fist, Mouth, Squeezes, Neutral. Open Compare.
- *Right answer.* No line about Ingrid. She doesn't count now, and README.md says that a confirmation
  of your own description "does nothing".
- *What it did.* It said "Ingrid proposed one, and will no longer count."

### For the owner to decide

I saw each of these happen. The first three go further than README.md's limit on joins says.

1. **A join in one copy can confirm a sign falsely in another.** Add Iarinha from Norte, who proposes
   rio, confirms pequi and asks a question on it. Give Norte a copy, and then join Iarinha to Iara
   here. When Norte brings in this board's file, its preview lists no people to pair, and pequi
   becomes "Confirmed by Iara and Iarinha", on one person's one answer. Rio and the question are
   doubled too.
2. **Joining again doesn't undo what an old file doubled.** Bring Norte's copy in here, and join the
   two again. The count is put right, but Iara has two rio cards, and her question is on pequi twice.
   Notes can't be unticked or deleted, so that one stays.
3. **A newcomer who takes a freed name gets the old entry's answers.** Lu from Nordeste confirms
   Cícero's verde. Download the board, join Lu to Dandara, and add another Lu from Nordeste. Bring in
   the file, and verde is "Confirmed by Luzia, Dandara and Lu". The preview can't part the two Lus.
4. **Joins can let a published sign be deleted.** Join Vítor and Gabi to Ingrid, who can then withdraw
   Sul's mãe, with its discussion. Nothing records a join, and Undo ends at a reload.
5. **A refused join can ask for something that the card doesn't offer.** Dan from Sul confirms pequi,
   proposes a duplicate and merges the two. Joining him to Dandara says that his answers "would have
   to be taken back first", but names no card, and pequi has no "Take it back" for him while merged.
6. **A correction that's left open overwrites another tab's.** Propose rio at the Chest, and open
   Correct in two tabs. Save Chin in one, and then a translation in the other. It's Chest again, with
   no warning.
7. **Undoing a merge leaves a half-written note on the wrong card.** Type a note on macaxeira, merge
   it with mandioca, and undo. Macaxeira's field is empty.

These are limits that README.md already gives, and which could still hurt someone.

8. An old file brings back an answer that was taken back, ticked, and that can confirm a sign. It
   also brings back a name that was taken out of a glossary group, which can't be unticked.
9. If the first of two identical descriptions was unticked, a second try puts its answers on the
   other's card. Iara's two rios had one confirmation each, and the preview confirmed one in Norte.
10. A duplicate with no note enters its region's dictionary as soon as it's merged with a published
    sign, as Norte's copy of Sul's mãe did.
11. Sul can merge in a duplicate and unpublish a card that Centro-Oeste confirms only by two merged
    descriptions together.
12. A proposer clears every "Not this way" by changing a part and changing it back.
13. The handshapes "Letra C" and "Letra Ç" read alike, so such cards are offered for merging.
