# Room Between the Lines

Room Between the Lines is a command for theater audio describers, who tell blind theatergoers what's
happening during pauses in the dialogue. You give it the line timings of several performances, your
speaking rate and your draft descriptions. It charts which pauses you can depend on, which descriptions
fit, how many words to cut from the others, and where nearby they could go instead. It can also print a
script for you to read in the booth.

## From the sheets to the booth
The examples use the short play in example/. Run them from this folder, after `stet build` has made the
command, which is tmp/main.

### 1. Time the performances
Make a sheet for each performance. A sheet is a CSV file in UTF-8 with a header row, and if you type one by
hand, you should put quotes around any text that has a comma. This is the start of example/preview.csv:

    line,start,end,speaker,text
    lights-up,0:04.3,0:04.3,,Lights up
    L1,0:10.2,0:12.6,MARA,You're letting the weather in.

`line` is any label, as long as a line has the same one in every performance. A time is written as
75.5, 1:15.5 or 0:01:15.5. `speaker` and `text` are optional, and only one sheet needs them. Time
anything else that you mustn't talk over, such as a song, as a line. To describe before the first
line or after the last, add a row for the lights coming up or going down.

### 2. Draft the descriptions
They go in one more sheet. These rows are from example/descriptions.csv:

    cue,earliest,text
    L9,,"While her back is turned, Tom slips an envelope into his coat."
    L23,L22,"Mara feels behind the clock, and finds only dust."

A description is spoken in the pause after its `cue`. Where lines overlap, give the one that starts last.
`earliest` is the first line after which it would give nothing away. If you leave that out, it's never
moved earlier. You can add a column `latest`, for the last line whose pause it may move to, where a blank
sets no limit. In any sheet, you can keep notes in other columns, which are ignored.

### 3. Make the chart
Name first the performance that's closest to the play as written, since it sets the times on the chart,
and the order where performances differ.

    tmp/main example/preview.csv example/opening.csv example/matinee.csv example/saturday.csv \
      --rate 160 --descriptions example/descriptions.csv --out tmp/chart

That saves the SVG pages tmp/chart/page-001.svg and so on, which open in a browser. It also prints the
*findings* as plain text, with a paragraph like this one for each description:

    L9: CUT 7 WORDS: While her back is turned, Tom slips an envelope into his coat.
      Pause before L10: shortest 1.9 s, typical 2.5 s, longest 3 s.
      12 words in 4.5 s. The shortest pause holds 5.
      Move it later, to the pause after L11, which holds 16 words.

Each row of the chart is a pause between two lines. Its bar is dark as far as its shortest length, lighter
to its typical one (the median), and palest to its longest, with a dot for each performance. A pause is
*dependable* if the same two lines were neighbors in every performance, and is gray if they weren't.
Your descriptions lie over the bar, with a cell for each word, and each gets a verdict:

- **SAFE** means that the pause is dependable, and the description fits its shortest length.
- **CUT 7 WORDS** means that it's that many words too long for the shortest length. They're the red cells.
- **UNSURE** means that it fits, but some performance didn't have the pause, as when a line was dropped.

A purple arrow points to the nearest pause that a description could move to. You can take any of these
moves and leave the rest.

Where lines overlap, you may be told to **Wait for Song, Bell to end.** Each of those lines was the last to
end in some performance that had the pause. Wait out the cue and any of them that's under way, since the
pause's lengths start from there.

### 4. Print the booth script

    tmp/main example/preview.csv example/opening.csv example/matinee.csv example/saturday.csv \
      --rate 160 --descriptions example/descriptions.csv --script

The script takes the moves for you, and has a block for each pause that's used. A block gives the cue's
last eight words, any lines to wait for, what to say, and the next line with the pause's shortest length.
These are two of the example's blocks, and one of the descriptions that it leaves out:

    After L11 (MARA): There hasn't been a boat since Tuesday.
      SAY (from L9): While her back is turned, Tom slips an envelope into his coat.
      Clear by L12 (TOM), in 6 s.

    After L15 (MARA): Who always was?
      IF QUIET: Edie bustles in with a covered dish.
      Clear by L16 (EDIE), in 3.8 s.

    LEFT OUT L12, CUT 4 WORDS: Mara stops, the kettle in her hand.

The descriptions are placed in running order, each by the first of these four rules that applies:
1. It's marked **SAY** if it fits, and its pause is dependable.
2. It's marked **SAY (from L9)** if the findings suggest a move, and it goes there. L9 is its own cue.
3. It's marked **IF QUIET** if it fits, but some performance didn't have the pause.
4. Otherwise it's **LEFT OUT**, takes no room, and is listed whole after the blocks. It's given the fewest
   words to cut so that it fits, or else all of them.

### 5. If you like, add optional phrases and short names
Put square brackets around words that you can do without, and type `@M` for a name that you use often.
This is example/shorthand.csv:

    cue,text
    L2,"@M glares at @T[, who drips in the doorway]."
    L7,@M [slowly] looks away.

The names have a sheet of their own, which here is example/names.csv:

    short,full
    M,Mara
    T,her brother

The script then writes out the names, and drops the phrases that there's no time for:

    tmp/main example/preview.csv example/opening.csv example/matinee.csv example/saturday.csv \
      --rate 160 --descriptions example/shorthand.csv --names example/names.csv --script

Its blocks are these:

    After L2 (TOM): The weather was here first.
      SAY: Mara glares at her brother.
      Clear by L3 (MARA), in 2.4 s.

    After L7 (MARA): It's a chair.
      SAY: Mara [slowly] looks away.
      Clear by L8 (TOM), in 5.8 s.

The four rules only count the words outside the brackets, both in a description and in those already placed
in its pause. Then each pause loses phrases, from its last to its first, just until what's there is within
its shortest length. So even a safe description may lose one to make room for the next. A phrase that's
kept keeps its brackets, and there's time to say it.

The findings and the pages show what you typed, but they judge the whole text as you'd say it. So
`@T [slowly] nods.` is four words there.

## Options
| Option | Meaning |
|-|-|
| `-r`, `--rate WORDS` | This is how many words you speak in a minute. It's required. |
| `-d`, `--descriptions FILE` | This names your drafts. Without them, the chart has just the pauses, and the findings only count them. |
| `--names FILE` | This names your sheet of names. Without it, `@` is ordinary text. |
| `-o`, `--out FOLDER` | The pages are saved there, in place of an earlier run's. Without it, none is saved. |
| `--reach SECONDS` | A description may be moved this far either way. The default is 30. |
| `--title TEXT` | This is the chart's heading. |
| `--all` | The chart also has the unused pauses that never reach a second. |
| `--script` | The booth script is printed instead of the findings. It needs `--descriptions`, and doesn't change the pages. |

## The finer rules
**Words.** Spaces, dashes, ellipses, slashes and square brackets separate words, and a hyphen doesn't. Each
of `. , ; : ! ?` separates them too, unless it has a digit on both sides. So `U.S.` is two words, and
`10:30`, `1,000` and `3.5` are one each.

**Short forms.** A short form is `@` and all the letters and digits that directly follow it, in any case. So
`@m's` is `Mara's`, and `@Mo` is another name. Any other `@` is ordinary text. The script prints each full
form as the sheet gives it, and doesn't search it for more short forms.

**The running order.** The findings, the pages, the script and the checks of `earliest` and `latest` all
follow one order of the lines. One line *leads to* another if some night had it earlier, or through a chain
of such steps. It *must precede* the other if the other doesn't lead back. The first guess is the first
sheet's order, with each line that it lacks put beside a neighbor from the first sheet that has it. The
running order takes, each time, the first remaining line of that guess that no remaining line must precede.
So if some order agrees with every performance, this one does.

**Right-to-left text.** On the pages, a description or a line's text reads from the right if more than half
of its letters, as you typed them, are from alphabets such as Hebrew or Arabic. That holds on every row that
it wraps onto, and each starts at the right edge of its own column.

**Direction marks.** A description keeps the marks U+200E, U+200F and U+061C wherever it's printed or drawn.
They aren't words, and don't separate words. Other control codes, and marks in other cells, are shown as
U+FFFD.

**Saving.** An earlier run's pages are removed before any new one is saved. So after Ctrl-C or a failing disk,
pages may be missing, but those that are there are whole and from one run. Each says how many there should be.

## What's refused
The command exits with 0 even if descriptions overrun. A run that's refused leaves the earlier chart whole.

It exits with **1** for a mistake in a sheet, and names the file and the line. Besides a missing column, a
row with the wrong number of cells, or a blank in a column that's required, these are mistakes:
- A performance has fewer than two lines, a time that can't be read, a line that ends before it starts, or
  the same label twice.
- A performance gives a label another speaker than an earlier-named one does, as happens when each sheet
  numbers its own rows. Case doesn't matter, and a blank matches any speaker.
- A description's cue, earliest or latest is unknown or has no line after it, or its cue comes before its
  earliest or after its latest.
- A description has no words, or has a short form that the names sheet lacks.
- With `--script`, a description's brackets nest or don't pair, or it has no word outside them.
- A `short` is there twice or has anything but letters and digits, or a `full` has no word in it.
- A cell has both a line break and the sheet's separator, since two **stray quotes,** such as ditto marks
  (`"`), make one such cell of all the rows between them. That goes even for the header or an ignored column,
  and even if you meant the quotes. Mend the quote, or put the cell on one line. In a performance, the cell is
  only refused if, cut at those breaks and separators, two or more of its pieces are times. So verse is read.
- A description or a full form looks **split,** since an unquoted comma or other separator could push half
  of it into an ignored column. It looks split if such a column is next to it, on either side, neither of
  the two cells is blank, and the second begins with a space. That goes even for a quoted cell or a real
  note. Put quotes around the text, or take out the space.

It exits with **2** for a wrong option, a performance that's named twice, or a file that can't be read.

It exits with **3** if the pages or the text can't be written. If somebody else's file has a page's name, no
page is saved.

## Limits
Nothing warns you of these, and they can make a description look safe when it isn't, or put it in the wrong
place.

**Some mistakes in a sheet aren't caught.**
- A mistyped time moves its row, since lines are taken in the order that they start. If you type 10:05 as
  `1:05`, that line is taken to come nine minutes earlier, and the hole that it leaves looks like a pause.
- A misnamed column, such as `latest cue`, is ignored. So the limits in it aren't kept.
- Shifted labels are only caught where the speakers differ. Texts aren't compared, since actors paraphrase.
- A split with no space after it isn't caught. Beside a column of notes, `L1,He sits,then stands.` is judged
  as "He sits", and `H,the old,retired master` is read as "the old".
- A direction mark between a comma and its space hides a split too. Pasted Hebrew or Arabic may have one.

**Some words are undercounted.**
- A number is one word, however long it takes to say, so spell out long numbers.
- A sentence with no spaces is one word, so put spaces between words in Thai, Lao, Khmer or Burmese.
- Words that are joined by Arabic commas (`،`) or zero-width spaces count as one, so add ordinary spaces.

**The running order can be a guess.** Among lines that lead to each other, the first guess stands, even if
most nights had them the other way round.

## What's proved, and what's tested
The proofs start from the labels, times and word counts that were read from the sheets, and end at
the verdicts, the moves, the lines to wait for and the script's places. Reading the sheets, counting words,
printing and drawing are only tested.

A *recording* of a pause is the silence between its two lines, in a performance that had them as neighbors.

**Proved of the verdicts**
- A safe description, together with those ahead of it in its pause, can be said in every performance
  after its cue and all earlier lines have ended, and before any later line starts. One that can is
  always marked safe, if the same line followed its cue every time.
- If you start as soon as the cue has ended and none of the lines to wait for is under way, a safe
  description meets no line in any performance. Nor does one that you move as suggested.
- The lines to wait for are those that ended last in some recording, other than the cue. Each is listed
  once, in running order.
- Cutting the stated number of words makes a description fit every recording of its pause, or removes
  it altogether. One fewer wouldn't do. It may still be unsure, if some performance lacked the pause.
- A pause's shortest and longest lengths are those of its shortest and longest recordings. No recording
  is left out.
- Every row that's read from a performance becomes a timed line. Every description that's read gets a
  verdict, in the pause after its cue. There are as many performances as you named.
- No verdict is given if two performances give one label different speakers. The check for that only
  objects where two do.

**Proved of the moves**
- A move is only for a description that isn't safe. It goes to another pause, within the reach, that
  in every performance holds all that's drafted or suggested for it.
- Whichever moves you take, the descriptions keep their running order. In each performance that had
  both of their cues, two of them are also heard in the same order as without the moves.
- No move goes before its earliest cue or past its latest, in the running order or in any performance
  that had that line.
- No move is missed, and none could be nearer, with the other suggestions left as they are. The exception
  is where lines were played out of order on some night. NOTES.md says which moves that rules out.

**Proved of the booth script**
- Each description gets one place, by the first of its four rules that applies, and one that's left out
  gets the cut that rule 4 gives. Finding the words outside its brackets is only tested.
- A pause's SAY lines, counted as they stand once phrases are dropped, can all be said in that pause in
  every performance. So if you wait as above, they meet no line.
- The descriptions that are placed keep their running order. No move changes which of two is heard first,
  or goes before its earliest cue or past its latest, in any performance.

**Proved of the names**
- Each row that's read from the names sheet is kept, with its own full form.
- The verdicts, the moves and the script all count a description's words after its names are written out,
  and all use the same names. So the SAY lines have time for the full forms.
- Each text in the script is made from its own description. That it loses only words in brackets, and that
  each short form becomes the right name, are only tested.
- Without `--names`, no name is written out, and `@` stays as you typed it.

**Proved of saving the pages**
- A file that's found in the folder is only replaced or removed if it passes the check for this program's
  signature, which is the words "Drawn by Room Between the Lines".
- No new page is saved until all the old ones that were found are gone from the disk.
- If saving is refused because of somebody else's file, nothing has been saved or removed.
- Saving only succeeds if as many pages were saved as were drawn, and no save or removal failed.

**Only tested**
- Sheets are split into the right rows and cells, times are read and words are counted correctly, and the
  right labels and speakers are taken to be the same.
- A valid sheet is accepted, and a mistake is reported with its line. Where speakers differ, the right row
  and the right earlier sheet are named.
- Stray quotes hide no row, and a split description or full form is refused if a space follows the split.
- The running order follows its rule. Descriptions with the same cue keep the sheet's order.
- The right next line is charted where performances differ, and the typical length is the median.
- The right one of two equally near pauses is suggested, and the descriptions choose in the right order.
- The command hands on each file that you named, refuses one that's named twice, and prints and saves what
  was worked out.
- In the findings and on the pages, every description is there, in its own row with its own verdict. The
  lines to wait for are named, and each arrow joins the right two rows.
- The script prints each description once, in its own block with its own mark. The right phrases are dropped
  and no more, they leave the right spaces, and wrong brackets are refused.
- The text around a short form is untouched, the findings and the pages show what you typed, and a wrong or
  unknown name is refused.
- A description keeps its direction marks, and they change no word count or name. Each text on the pages
  reads the right way.
- The signature is recognized, and the old pages are found. The folder's pages are whole and from one run,
  even with a kill, a power cut, a failing disk or two runs at once. A mistake in a sheet or an option
  leaves them alone.

The tests compare the pauses, verdicts, moves and printed script with a slow model, on thousands of
made-up runs. Those have overlapping lines, partial recordings, and lines that are dropped, ad-libbed or
out of order, on any night and several at a time. A script that's drafted in shorthand is compared with
the model's for the same descriptions typed in full.

As it runs, the program checks that no number overflows, that every timed line is in the running order, and
that every short form that's written out has a full form. It also checks that a description without its
phrases has a word left, and no more words than it had with them.

## For its programmer
`stet prove --thorough` checks the proofs, and `stet test --thorough --scripts` runs the tests. NOTES.md has
the rules that must always hold, and the smaller ones that this page leaves out.

Start reading at src/main.stet. It reads the sheets, matches their pauses in a `Show`, and works out a `Plan`,
from which chart.stet draws the pages, report.stet prints the findings and booth.stet prints the script.

A module's tests are beside it, and share src/fixtures.tests. The tests of the whole command are in
src/end_to_end/, with a file for each subject. The shell files in test/ run the built program, and one of them
charts 20 performances of 20,000 lines, which takes about a second and 180 MB.
