# Reviews

## 2027-01-07, at a2f8063
**Tried,** on the built program:
- 4,000 made-up runs with overlaps, dropped, swapped and ad-libbed lines, short forms and optional phrases,
  checked by a separate program for word counts, speaking in silence, the limits of moves, which phrases
  go, and each description coming once. Nothing was wrong.
- Quotes, ditto marks, line endings, encodings, a sheet cut short, and odd letters in names and titles.
- Links, pipes, a sheet named twice, somebody else's page, a full output, and six runs into one folder.
- The limits of rate, reach and time. 300 performances with 21,501 descriptions took under 3 s.

### Bug: stray quotes can still hide rows, with no warning
README.md said that stray quotes hide no row, and rules 1 and 7 in NOTES.md depend on that. Each sheet
below should be refused with its line, as other stray quotes are. Each exits with 0, at `--rate 60`.
NOTES.md only promises a refusal where the rows would be valid without their quotes, and these wouldn't be.

**1. A timed line is lost, so a description is SAFE over it.** A letter is quoted across two speeches:

    line,speaker,text,start,end
    L1,TOM,Read it.,0,1
    L2,MARA,"Dear Tom, come home.,2,5
    L3,MARA,I am dying.",6,8
    L4,TOM,Oh.,9,10

The description `L1,She unfolds the letter.` is SAFE, in a pause of "shortest 5 s". That pause is 1 s, and
she'd talk over Mara. Without the comma after "Tom", the sheet is refused.

**2. Ditto marks lose a description, and garble another.** With L1 to L4 at 0–1, 4–5, 9–10 and 20–21 s:

    cue,text
    L1,Tom knocks.
    L2,"
    L3,"

It prints `L2: SAFE: L3,` and "2 descriptions at 60 words a minute: 2 safe". The script has `SAY: L3,`.
The third row is in neither, nor on the chart. With only one ditto mark, the sheet is refused.

**3. Ditto marks give a short form the wrong name.**

    short,full
    M,Mara
    Ma,"
    Mar,"

`@Ma sits.` is scripted as `SAY: Mar, sits.`

### Gaps, for the owner to decide
Each was tried, and follows a rule in README.md, NOTES.md or a ticket, or a case that they leave open.
- **Should a split full form be refused, as a split description is?** Under `short,full,notes`, the row
  `H,the old, retired harbor master` makes `@H nods.` into `SAY: the old nods.`
- **Should a split with no space after it be refused?** Under `cue,text,notes`, the row
  `L1,He sits,then draws a long knife.` is `SAFE: He sits`.
- **Should there be a warning where the count may be too low?** `1984 1985 1986 1987` is SAFE in 4 s at 60
  words a minute. A Thai sentence is one word. So are five words joined by Arabic commas (`،`) or by
  zero-width spaces, which README.md's two limits don't mention.
- **Should a dropped phrase take its punctuation along?** By the ticket's rule for spaces,
  `Tom sits, [shivering], waits.` becomes `Tom sits,, waits.`, `[Slowly], Tom sits down.` becomes
  `, Tom sits down.`, and `He draws a [big old silver] .45` becomes `He draws a.45`.
- **Should brackets in a full form be refused?** `C,the [old] cook` gives `SAY: the [old] cook nods.`, which
  looks like an optional phrase, but is never dropped to make room.
- **Should case follow Turkish rules?** With `I,Irmak` and `İ,İpek`, `@i` is Irmak, and `@ı` is refused.
- **Should an `@` inside a word be ordinary text?** With `--names`, `tom@sea.org` is refused, and a
  description can't ask for a plain `@` before a letter.
- **Should direction marks be kept?** One in pasted Hebrew is printed as U+FFFD.
- **Should a page that was edited by hand be kept?** The next run replaces it without a word.

## 2027-01-07, a second review, at a6b6191
**Tried,** on the built program, where the review above didn't look:
- 724 runs over an earlier chart, with a kill, Ctrl-C, a disk error or a full disk at each file operation in
  turn. The pages were always whole and from one run, and the next run left nothing stray.
- The pages of 1,000 made-up shows, measured by a separate program: bars, dots, word cells, shrunk rows,
  page breaks and 693 arrows. All were drawn right.
- Pages in Chromium, with long labels, capitals, Russian, Hebrew, markup, an interval and a long overrun.
- Nights that drop different lines, named in different orders. Mistyped times and column names.
- 50,000 descriptions on one cue, a word of a million letters, and 100 nights with 50 ad libs each. Each
  took under a second.

### Bug: descriptions can be put in an order that no performance had
Each night drops one line, and none plays a line out of order. L1 is at 10–15 s, L2 at 20–25 s, and so on.

    mon.csv   L1 L2    L4 L5 L6
    tue.csv   L1    L3 L4 L5 L6
    wed.csv   L1 L2 L3 L4    L6

    cue,text
    L2,Tom draws a knife.
    L3,He drops it.

L2's description should come first. Wednesday, the only night with both lines, had L2 before L3, and the
script has to keep descriptions in order (rule 13 in NOTES.md). But
`mon.csv tue.csv wed.csv -r 120 -d d.csv --script` exits with 0, and prints this with no warning:

    After L3
      IF QUIET: He drops it.
      Clear by L4, in 5 s.

    After L2
      IF QUIET: Tom draws a knife.
      Clear by L3, in 5 s.

A valid description is refused too. With the cue L3 and the earliest L2, it exits with 1 and says
`the cue "L3" comes before the earliest, "L2"`. The cue L2 with the earliest L3, which is wrong, is accepted.

Naming wed.csv before tue.csv gives the right order. The wrong one does follow the rule in NOTES.md for a
line that the first performance lacks. It counts because the sheets contradict it, and because README.md's
advice to name first the sheet that's closest to the script was followed.

### Bug: the pages scramble a Hebrew description that has a Latin name or short form
With wed.csv's times, chart the description below, which is "Tom shoots at Mara and then flees":

    תום יורה על Mara ואז בורח

The pages should show it as typed, reading from the right. In Chromium its two Hebrew halves change places,
so it reads "and then flees Mara Tom shoots at". With `--names`, the Hebrew for "@M gives a letter to @T"
reads from the right as "@T gives a letter to @M". The word counts and the script's text are right.

### Gaps, for the owner to decide
Each was tried, and follows a rule in README.md, NOTES.md or a ticket, or a case that they leave open.
- **Should a row that's far out of time order get a warning?** With L1 at 10:00–10:04 and L3 at 10:10, typing
  L2's 10:05–10:09 as `1:05`–`1:09` makes it open the play. With that sheet alone, eight words after L1 are
  SAFE over L2. Seconds with a thousands comma do the same, since `"1,001"` is read as 1.001 s.
- **Should a column that's nearly `latest` be refused?** Under `cue,latest cue,text`, the limit is ignored
  without a word, and the script moves a description past it.
- **Should one label with different speakers and words get a warning?** If each sheet numbers its own rows,
  one extra line shifts the rest. Different pauses are then compared, and found dependable. A description of
  2.5 s was marked SAY between two speeches that were 0.5 s apart on the second night.
- **Should IF QUIET say when the quiet was broken?** If an ad lib came 2 s into an 8 s pause on one night of
  three, the block only says `Clear by L2, in 8 s.` The findings do name such a line.
- **Should the reach be measured to the nearer end of a pause?** A 40 s silence that ends 1 s before an
  overrun's own pause, and that its earliest cue allows, gets "There's no move to suggest within 30 s."
- **Should a long label keep its end on the pages?** `Act One, Scene Three, drawing room, line 12` and its
  neighbor, `… line 13`, are both drawn as `Act One, Scene Three, drawing…`.

## 2027-01-07, since those reviews
The ticket "Five ways that my sheets are misread without warning" fixed all three bugs above. It also
settled three of the gaps: a split full form, a label with different speakers, and direction marks in a
description. The other gaps are still open.
