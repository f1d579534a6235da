# Notes

## Open questions about the spec
- **Is a description safe in a pause that some performance didn't have?** If a line was dropped or
  ad-libbed, the pause's two lines weren't neighbors that night. For now such a description is
  "unsure" at best, and nothing is moved there. So a recording of only one act makes the other acts
  unsure, and is better charted with other recordings of that act.
- **How near is "nearby"?** For now, 30 seconds either way, which `--reach` changes.
- **How early may a description go if it names no earliest cue?** For now, no earlier than its own.
- **How late may it go?** The spec has no latest cue, so only the reach and the next description
  limit that.

## What must always hold
1. If a description is marked safe, I can finish it before the next line in every performance that I
   timed, even after the descriptions that come ahead of it in the same pause.
2. If I cut the number of words that I'm told to, the description fits. One fewer wouldn't do.
3. A pause is only compared with pauses between the same two lines, and nobody speaks during it.
4. Whichever of the suggested moves I take, my descriptions stay in order.
5. A move never has me give an event away before its earliest cue.
6. A move goes to a dependable pause with room for it, and crowds out nothing that's there.
7. Every description that I wrote is on the chart, and no page is left from an earlier draft.
