# Reviews

## 2027-01-07, at a2f8063
**Tried,** on the built program:
- 4,000 made-up runs with overlaps, dropped, swapped and ad-libbed lines, short forms and optional phrases,
  checked by a separate program for word counts, speaking in silence, the limits of moves, which phrases
  go, and each description coming once. Nothing was wrong.
- Quotes, ditto marks, line endings, encodings, a sheet cut short, and odd letters in names and titles.
- Links, pipes, a sheet named twice, somebody else's page, a full output, and six runs into one folder.
- The limits of rate, reach and time. 300 performances with 21,501 descriptions took under 3 s.

### Bug: stray quotes can still hide rows, with no warning
README.md said that stray quotes hide no row, and rules 1 and 7 in NOTES.md depend on that. Each sheet
below should be refused with its line, as other stray quotes are. Each exits with 0, at `--rate 60`.
NOTES.md only promises a refusal where the rows would be valid without their quotes, and these wouldn't be.

**1. A timed line is lost, so a description is SAFE over it.** A letter is quoted across two speeches:

    line,speaker,text,start,end
    L1,TOM,Read it.,0,1
    L2,MARA,"Dear Tom, come home.,2,5
    L3,MARA,I am dying.",6,8
    L4,TOM,Oh.,9,10

The description `L1,She unfolds the letter.` is SAFE, in a pause of "shortest 5 s". That pause is 1 s, and
she'd talk over Mara. Without the comma after "Tom", the sheet is refused.

**2. Ditto marks lose a description, and garble another.** With L1 to L4 at 0–1, 4–5, 9–10 and 20–21 s:

    cue,text
    L1,Tom knocks.
    L2,"
    L3,"

It prints `L2: SAFE: L3,` and "2 descriptions at 60 words a minute: 2 safe". The script has `SAY: L3,`.
The third row is in neither, nor on the chart. With only one ditto mark, the sheet is refused.

**3. Ditto marks give a short form the wrong name.**

    short,full
    M,Mara
    Ma,"
    Mar,"

`@Ma sits.` is scripted as `SAY: Mar, sits.`

### Gaps, for the owner to decide
Each was tried, and follows a rule in README.md, NOTES.md or a ticket, or a case that they leave open.
- **Should a split full form be refused, as a split description is?** Under `short,full,notes`, the row
  `H,the old, retired harbor master` makes `@H nods.` into `SAY: the old nods.`
- **Should a split with no space after it be refused?** Under `cue,text,notes`, the row
  `L1,He sits,then draws a long knife.` is `SAFE: He sits`.
- **Should there be a warning where the count may be too low?** `1984 1985 1986 1987` is SAFE in 4 s at 60
  words a minute. A Thai sentence is one word. So are five words joined by Arabic commas (`،`) or by
  zero-width spaces, which README.md's two limits don't mention.
- **Should a dropped phrase take its punctuation along?** By the ticket's rule for spaces,
  `Tom sits, [shivering], waits.` becomes `Tom sits,, waits.`, `[Slowly], Tom sits down.` becomes
  `, Tom sits down.`, and `He draws a [big old silver] .45` becomes `He draws a.45`.
- **Should brackets in a full form be refused?** `C,the [old] cook` gives `SAY: the [old] cook nods.`, which
  looks like an optional phrase, but is never dropped to make room.
- **Should case follow Turkish rules?** With `I,Irmak` and `İ,İpek`, `@i` is Irmak, and `@ı` is refused.
- **Should an `@` inside a word be ordinary text?** With `--names`, `tom@sea.org` is refused, and a
  description can't ask for a plain `@` before a letter.
- **Should direction marks be kept?** One in pasted Hebrew is printed as U+FFFD.
- **Should a page that was edited by hand be kept?** The next run replaces it without a word.
