import ./fixtures { nights }
import ./show { Show }

test "a description waits only for those in its own pause" {
  show = Show.of(nights(["a 3 b 3 c"]))
  drafts = draft.read("cue,text\na,one two\na,three four\na,five\nb,one two three", show)
  expect judge_all(drafts, show.pauses, 60).map(found => (found.ahead, found.verdict))
    == [(0, :safe), (2, :overrun(1)), (4, :overrun(1)), (0, :safe)]
}
