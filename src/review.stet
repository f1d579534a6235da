// The verdict on each description.
import ./draft { Draft }
import ./fit { Rate, Verdict }
import ./pause { Pause }

// `ahead` counts the words that come before this description in its pause. `move` is another pause
// that's suggested for it.
pub data Finding { draft: Draft, ahead: Size, verdict: Verdict, move: Size? = none }

pub fn judge_all(drafts: [Draft], pauses: [Pause], rate: Rate) -> List<Finding> {
  require drafts.all(each => each.pause < pauses.size)
  claim result.size == drafts.size and result.all(found => found.move is none)
  claim every i, found in result {
    found.draft == drafts[i] and found.ahead == words_in(drafts[..i], drafts[i].pause)
  }

  claim every found in result {
    fit.is_right(found.verdict, found.draft.words, found.ahead, pauses[found.draft.pause], rate)
  }

  var findings = List<Finding>(), used = List<Size>.filled(pauses.size, 0)
  for at, draft in drafts {
    invariant every pause, words in used { words == words_in(drafts[..at], pause) }

    ahead = used[draft.pause]
    verdict = fit.judge(draft.words, ahead, pauses[draft.pause], rate)
    findings.push(Finding { draft, ahead, verdict })
    used[draft.pause] += draft.words
  }

  findings
}

pub spec fn words_in(drafts: [Draft], pause: Int) -> Int {
  drafts.sum(draft => if draft.pause == pause { draft.words } else { 0 })
}
