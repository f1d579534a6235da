// Everything that's been worked out about a show and its descriptions.
import ./draft { Draft }
import ./fit { Rate }
import ./review { Finding }
import ./show { Show }

pub data Plan { show: Show, rate: Rate, findings: List<Finding> }

pub fn Plan.of(take show: Show, drafts: [Draft], rate: Rate) -> Plan {
  findings = review.judge_all(drafts, show.pauses, rate)
  Plan { show, rate, findings }
}
