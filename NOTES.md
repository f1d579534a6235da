# Notes

## What must always hold
1. If I wait out the cue and any named line that's under way, I speak in silence in every performance that
   I timed. That goes for a safe description, even after those that come ahead of it in its pause, and for
   a block's SAY lines as the booth script prints them.
2. If I cut the number of words that I'm told to, the description fits. One fewer wouldn't do.
3. A pause is only compared with pauses between the same two lines, and never across sheets that disagree
   on who speaks them. Nobody speaks during it.
4. My descriptions stay in order in the booth script, and whichever of the suggested moves I take. That's
   both the running order and the order that they'd have had in each performance.
5. A move goes to a dependable pause with room for it, and crowds out nothing that's there. It never goes
   before its earliest cue or past its latest, in any performance. The booth script takes no other.
6. Every description that I wrote is on the chart. The booth script places or lists it exactly once, and it
   loses only words that I put in brackets.
7. My folder never mixes pages from two runs, so a new chart has no page left from an earlier draft. However
   a run ends, its pages are whole, though some may be missing. A refused run leaves the earlier chart whole.
8. A file that isn't one of the chart's pages is never replaced or removed.
9. Every short form that reaches the booth script is written out as its own full form, and the text around
   it is untouched.
10. Stray quotes never hide a timed line, a description or a name.
11. If some order of the lines agrees with every performance, the running order does.

## Other rules
- Labels and column names match whatever their case. Case never follows Turkish rules, so `i` matches `I`.
- Speakers are compared once all the performances have been read, so any other mistake in one is reported
  first. The earlier sheet that's named is the first that gave the label a speaker.
- Cells may be separated by commas, semicolons, tabs or bars, whichever the header uses. Blank rows are
  ignored.
- Any kind of space, such as a no-break one, can show that a description or a full form is split. A tab
  or a line break doesn't. A column with no name is an ignored one.
- In the rule for stray quotes, a carriage return by itself is a line break too, and a row that's
  otherwise blank is checked like any other.
- A time's fraction may follow a comma, so `1,001` is just over a second. Below a millisecond, it's rounded
  to make the pause shorter.
- Lines that start together are taken in the sheet's order, so the pause belongs to the later row.
- "Wait for" names one line from each recording of a pause: the last to end among its cue and the lines
  taken before it, and in a tie, the later one that night. The cue itself isn't named, and the others
  are named once, in running order. A night on which another line came next doesn't count. It's said
  in the pause's row, in the findings whatever the verdict, and in any advice to move there.
- In the running order's first guess, a line that the first performance lacks goes after the one that it
  followed where it first appears. If that recording opens with it, it goes just before the recording's
  first known line, or else last.
- If different lines followed a cue, its pause is the one before the commonest, and in a tie the
  tightest. The others are noted beside it, and don't count toward its lengths.
- With an even number of recordings, the typical length is halfway between the middle two.
- A recording of only one act makes the other acts unsure, so nothing is moved there.
- A copy of a sheet is another performance. Only the same file is refused.
- One performance is enough, with a warning that nothing shows how its pauses vary.
- Each Chinese or Japanese character is a word. A digit may be of any language, so `٣.٥` is one word.
- A direction mark inside a short form doesn't end it, and is printed after the full form. One inside a
  dropped phrase goes with it. One beside it stays, and so does a space on the far side of the mark.
- A line's text that's shortened on the pages reads the way that the whole of it does. Labels, speakers and
  the title read from the left. Under ROOM FOR, a description that reads from the right starts a new row.
- No time is allowed for a breath. To leave some, give a lower rate.
- Descriptions with the same cue share its pause, and the cuts fall on the later ones.
- Only `[` and `]` are brackets. They separate words even between digits, and whether or not they pair.
- Unsure descriptions get moves too. A move is for the whole description, uncut.
- Two descriptions whose cues changed sides on some night get no move.
- Two pauses are as far apart as their starts were in any performance. In a tie the earlier one is
  suggested, and earlier descriptions choose first.
- Nothing is moved to a pause that, in some performance, changed sides with a dependable pause or with a
  description's cue, earliest cue or latest cue.
- The script counts a description's words as it prints them. So if dropping a phrase closes up a number,
  as `10[ or so]:30` does, that's one word.
- A dropped phrase and the spaces around it become one space, or none at either end or before one of
  `. , ; : ! ?`. Punctuation outside it stays, so `Tom sits, [shivering], waits.` is left with two commas.
- Brackets with no word in them are a phrase too, and are dropped in their turn.
- IF QUIET doesn't say which line broke the quiet, or when. The findings do.
- A description that's left out is told what to cut to fit behind those that were placed before it.
  Later ones may have used the room since.
- Phrases are dropped from a description as I typed it, and then its names are written out. So square
  brackets in a full form aren't an optional phrase, and needn't pair.
- A short form's letters and digits may be of any language, and an accent or a vowel sign is part of the
  letter that it's on. So in Chinese or Japanese, a short form needs a space or punctuation after it.
- A short form that the names sheet lacks is refused even in a phrase that would be dropped.
- The names sheet is checked even without `--descriptions`. One with no rows lacks every short form.
- A label that's too long for its column loses its end on the pages, so two may look alike.
- All pages have one scale, of up to 20 seconds. A longer row is shrunk by itself, and says so.
- A page that was edited by hand is still replaced, if it keeps this program's signature.
- Pages are removed and made anew, so a link or a permission that was put on one isn't kept.
- A killed run may leave a hidden file whose name ends in `.saving~`. It isn't a page, and goes when a
  page of that number is next saved.
- If something with a page's name can't be read, such as a folder, no page is saved or removed.
- A row that's too tall for a page gets a taller page.
- The rate is a whole number up to 10,000, and a time is at most 100 billion seconds. Those limits only
  keep the arithmetic exact.
