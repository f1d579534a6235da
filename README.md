# Room Between the Lines

A chart for theater audio describers. Give it the line timings of several performances, your
speaking rate and your draft descriptions. It shows which pauses you can depend on, which
descriptions fit, how many words to cut from the others, and where nearby they could go instead.

    stet build
    tmp/main example/preview.csv example/opening.csv example/matinee.csv example/saturday.csv \
      --rate 160 --descriptions example/descriptions.csv --out tmp/chart

That saves the SVG pages tmp/chart/page-001.svg and so on, which open in a browser. It also prints
the findings as plain text:

    L9: CUT 7 WORDS: While her back is turned, Tom slips an envelope into his coat.
      Pause before L10: shortest 1.9 s, typical 2.5 s, longest 3 s.
      12 words in 4.5 s. The shortest pause holds 5.
      Move it later, to the pause after L11, which holds 16 words.

| Option | |
|-|-|
| `-r`, `--rate WORDS` | How many words you speak in a minute. It's required. |
| `-d`, `--descriptions FILE` | Your drafts. Without them, the chart has just the pauses, and the text only counts them. |
| `--names FILE` | Your shorthand for names, such as `@M` for Mara. Without it, `@` is ordinary text. |
| `-o`, `--out FOLDER` | Where to save the pages, in place of an earlier run's. If another file has a page's name, none is saved. Without it, you get just the text. |
| `--reach SECONDS` | How far a description may be moved. The default is 30. |
| `--title TEXT` | The chart's heading. |
| `--all` | Also chart the unused pauses that never reach a second. |
| `--script` | Print a script to read in the booth, instead of the findings. It needs `--descriptions`, and doesn't change the pages. |

It exits with 0 even if descriptions overrun. It exits with 1 for a mistake in a sheet, 2 for a wrong
option, a performance that's named twice or a file that can't be read, and 3 if the pages or the text
can't be written.

An earlier run's pages are removed before any new one is saved. So after Ctrl-C or a failing disk, pages
may be missing, but those that are there are whole and from one run. Each says how many there should be.
A run that's refused, for a sheet, an option or somebody else's file, leaves the earlier chart whole.

## What you supply
The sheets are CSV files in UTF-8, with a header row.

Two stray quotes, such as ditto marks (`"`), make one cell of all the rows between them. So **a cell that
has both a line break and the sheet's separator is refused,** even in the header or an ignored column, and
even if you meant its quotes. Mend the quote, or put the cell on one line. In a performance, it's only
refused if, cut at those breaks and separators, two or more of its pieces are times. So verse is read.

**A sheet for each performance.** Name first the one that's closest to the script, since it sets the
times on the chart, and the order where performances differ.

    line,start,end,speaker,text
    L1,0:09.9,0:12.1,MARA,You're letting the weather in.

`line` is any label, as long as a line has the same one in every performance. A time is written as
75.5, 1:15.5 or 0:01:15.5. `speaker` and `text` are optional, and only one sheet needs them. Time
anything else that you mustn't talk over, such as a song, as a line. To describe before the first
line or after the last, add a row for the lights coming up or going down.

A performance is refused if it gives a label another speaker than an earlier-named one does, as happens
when each sheet numbers its own rows. Case doesn't matter, and a blank matches any speaker. Texts aren't
compared, since actors paraphrase. So **shifted labels are only caught where the speakers differ.**

The findings, the pages, the script and the checks of `earliest` and `latest` all follow one **running
order.** One line *leads to* another if some night had it earlier, or through a chain of such steps. It
*must precede* the other if the other doesn't lead back. The first guess is the first sheet's order, with
each line that it lacks put beside a neighbor from the first sheet that has it. The running order takes,
each time, the first remaining line of that guess that no remaining line must precede. So if some order
agrees with every performance, this one does. **Among lines that lead to each other, the first guess
stands,** even if most nights had them the other way round.

**A sheet of descriptions.**

    cue,earliest,latest,text
    L23,L22,L24,"Mara feels behind the clock, and finds only dust."

A description is spoken in the pause after its `cue`. Where lines overlap, give the one that starts
last, and you're told which others to wait for. `earliest` is the first line after which it would give
nothing away. If you leave that out, it's never moved earlier. `latest` is the last line whose pause it
may move to, and a blank sets no limit. If you type a sheet by hand, put quotes around any text that has
a comma.

You can keep notes in other columns, which are ignored. But an unquoted comma, or whatever separates
your cells, could push half a description into one. So where an ignored column is next to `text`, on
either side, a row is refused if neither of those two cells is blank and the second begins with a
space. That goes even for a quoted cell or a real note. Put quotes around the text, or take out the
space. **A split with no space after it isn't caught:** `L1,He sits,then stands.` is judged as "He sits".

**A sheet of names,** if you draft in shorthand.

    short,full
    M,Mara
    H,the harbor master

In a description, a *short form* is `@` and all the letters and digits that directly follow it, in any
case. So `@m's` is `Mara's`, and `@Mo` is another name. Any other `@` is ordinary text. The script prints
each full form as the sheet gives it, and doesn't search it for more short forms. The findings and the
pages show what you typed, but **count what you'll say:** `@H nods.` is four words.

A description is refused if the sheet lacks one of its short forms. So is a `short` that's blank, is there
twice or has anything but letters and digits, and a `full` with no word in it. A `full` that's next to an
ignored column is refused if it looks split, by the same rule as a description. Here too, **a split with
no space after it isn't caught:** `H,the old,retired master` is read as "the old".

**How words are counted.** Spaces, dashes, ellipses, slashes and square brackets separate words, and a
hyphen doesn't. Each of `. , ; : ! ?` separates them too, unless it has a digit on both sides. So `U.S.`
is two words, and `10:30`, `1,000` and `3.5` are one each. The count has two limits, and either could
make a description safe that isn't:
- A number is one word, however long it takes to say, so **spell out long numbers.**
- A sentence with no spaces is one word, so **put spaces between words in Thai, Lao, Khmer or Burmese.**

A description keeps the direction marks U+200E, U+200F and U+061C wherever it's printed or drawn. They
aren't words, and don't separate words. Other control codes, and marks in other cells, are shown as U+FFFD.

## Reading the chart
Each row is a pause between two lines. Its bar is dark as far as its shortest length, lighter to its
typical one (the median), and palest to its longest, with a dot for each performance. A pause is
**dependable** if the same two lines were neighbors in every performance, and is gray if they weren't.
Your descriptions lie over the bar, with a cell for each word.

- **SAFE:** the pause is dependable, and the description fits its shortest length.
- **CUT 7 WORDS:** it's that many words too long for the shortest length. They're the red cells.
- **UNSURE:** it fits, but some performance didn't have the pause, as when a line was dropped.

**Wait for Song, Bell to end.** means that each of those lines was the last to end in some recording of
the pause. Wait out the cue and any of them that's under way, since the pause's lengths start from
there. It's in the pause's row, in the text whatever the verdict, and in any advice to move there.

A purple arrow points to the nearest pause that it could move to. You can take any of these moves and
leave the rest.

A description or a line's text **reads from the right** if more than half of its letters, as you typed
them, belong to right-to-left scripts such as Hebrew or Arabic. That holds on every row that it wraps onto,
and each starts at the right edge of its own column. A short form counts by its own letters.

## The booth script
`--script` takes the moves, trims the descriptions and writes out the names for you. It has a block for
each pause that's used:

    After L11 (MARA): … there hasn't been a boat since last Tuesday.
      Wait for Song to end.
      SAY (from L9): Tom pockets an envelope.
      SAY: Mara [slowly] turns.
      Clear by L12 (TOM), in 5.9 s.

That gives the cue's last eight words, what to say, and the next line with the pause's shortest length.

**Optional phrases.** Put square brackets around words that you can do without, as in
`Tom [slowly] sits[, shivering].` The findings and the pages still judge the whole text. The script
refuses a description whose brackets nest or don't pair, or that has no word outside them.

The descriptions are placed in running order. One *fits* if it and those already placed in its own pause,
all without their optional phrases, are within that pause's shortest length. The first of these applies:
1. **SAY:** it fits, and its pause is dependable.
2. **SAY (from L9):** the findings suggest a move, so it goes there. L9 is its own cue.
3. **IF QUIET:** it fits, but some performance didn't have the pause.
4. **LEFT OUT L25, CUT 3 WORDS:** it takes no room, and is listed whole after the blocks. That's the
   fewest words to cut outside its brackets so that it fits, or else all of those.

Then each pause loses optional phrases, from its last to its first, just until what's there is within its
shortest length. So even a safe description may lose one to make room for the next. A phrase that's kept
keeps its brackets, and there's time to say it.

## What's proved, and what's tested
The proofs start from the labels, times and word counts that were read from the sheets, and end at
the verdicts, the moves, the lines to wait for and the script's places. Reading the sheets, counting words,
printing and drawing are only tested.

A *recording* of a pause is the silence between its two lines, in a performance that had them as neighbors.

**Proved of the verdicts**
- A safe description, together with those ahead of it in its pause, can be said in every performance
  after its cue and all earlier lines have ended, and before any later line starts. One that can is
  always marked safe, if the same line followed its cue every time.
- If you start as soon as the cue has ended and none of the lines to wait for is under way, a safe
  description meets no line in any performance. Nor does one that you move as suggested.
- The lines to wait for are those that ended last in some recording, other than the cue. Each is listed
  once, in running order.
- Cutting the stated number of words makes a description fit every recording of its pause, or removes
  it altogether. One fewer wouldn't do. It may still be unsure, if some performance lacked the pause.
- A pause's shortest and longest lengths are those of its shortest and longest recordings. No recording
  is left out.
- Every row that's read from a performance becomes a timed line. Every description that's read gets a
  verdict, in the pause after its cue. There are as many performances as you named.
- No verdict is given if two performances give one label different speakers. The check for that only
  objects where two do.

**Proved of the moves**
- A move is only for a description that isn't safe. It goes to another pause, within the reach, that
  in every performance holds all that's drafted or suggested for it.
- Whichever moves you take, the descriptions keep their running order. In each performance that had
  both of their cues, two of them are also heard in the same order as without the moves.
- No move goes before its earliest cue or past its latest, in the running order or in any performance
  that had that line.
- No move is missed, and none could be nearer, with the other suggestions left as they are. The exception
  is where lines were played out of order on some night. NOTES.md says which moves that rules out.

**Proved of the script**
- Each description gets one place, by the first of the four rules that applies, and one that's left out
  gets the cut that rule 4 gives. Finding the words outside its brackets is only tested.
- A pause's SAY lines, counted as they stand once phrases are dropped, can all be said in that pause in
  every performance. So if you wait as above, they meet no line.
- The descriptions that are placed keep their running order. No move changes which of two is heard first,
  or goes before its earliest cue or past its latest, in any performance.

**Proved of the names**
- Each row that's read from the names sheet is kept, with its own full form.
- The verdicts, the moves and the script all count a description's words after its names are written out,
  and all use the same names. So the SAY lines have time for the full forms.
- Each text in the script is made from its own description. That it loses only words in brackets, and that
  each short form becomes the right name, are only tested.
- Without `--names`, no name is written out, and `@` stays as you typed it.

**Proved of saving the pages**
- A file that's found in the folder is only replaced or removed if it passes the check for this program's
  signature, which is the words "Drawn by Room Between the Lines".
- No new page is saved until all the old ones that were found are gone from the disk.
- If saving is refused because of somebody else's file, nothing has been saved or removed.
- Saving only succeeds if as many pages were saved as were drawn, and no save or removal failed.

**Only tested**
- Splitting a sheet into rows and cells, reading times, counting words, and which labels or speakers are the
  same.
- That a valid sheet is accepted, and that a mistake is reported with its line. Which row and which
  earlier sheet are named where speakers differ.
- That stray quotes hide no row, and that a split description or full form is refused if a space follows
  the split.
- The running order, and that it agrees with every performance if any order does. That descriptions with
  the same cue keep the sheet's order.
- Which next line is charted where performances differ, and the median.
- Which of two equally near pauses is suggested, and that earlier descriptions choose first.
- That the command hands on each file that you named, refuses one that's named twice, and prints and
  saves what was worked out.
- The text and the pages: that every description is there, in its own row with its own verdict, that
  the lines to wait for are named, and that each arrow joins the right two rows.
- The script's text: that each description is printed once, in its own block with its own mark, and loses
  only words in brackets. Which phrases are dropped and that no more are, the spaces that they leave, and
  that wrong brackets are refused.
- That each short form becomes its own full form and the text around it is untouched, that the findings
  and the pages show what you typed, and that a wrong or unknown name is refused.
- That a description keeps its direction marks, and that they change no word count or name. Which way
  each text on the pages reads.
- The check for the signature, and finding the old pages. That the folder's pages are whole and from one
  run, even with a kill, a power cut, a failing disk or two runs at once, and that a mistake in a sheet or
  an option leaves them alone.

The tests compare the pauses, verdicts, moves and printed script with a slow model, on thousands of
made-up runs. Those have overlapping lines, partial recordings, and lines that are dropped, ad-libbed or
out of order, on any night and several at a time. A script that's drafted in shorthand is compared with
the model's for the same descriptions typed in full.

**Checked as it runs:** numbers against overflow, that every timed line is in the running order, that
every short form that's written out has a full form, and that a description without its phrases has a word
left, and no more words than it had with them.

20 performances of 20,000 lines take about a second and 180 MB.
