// What the clerk thought of each motion, going by what was known when it was put.
import ./charter { Charter }
import ./clerk { Clerk, Minute }
import ./coalition { Coalition }
import ./odds { Odds, Suggestion }

// `better` is what he'd have suggested, or none if the motion was as even as any.
pub data Appraisal { minute: Minute, odds: Odds, better: Suggestion? }

pub fn appraisals(charter: Charter, minutes: [Minute]) -> List<Appraisal> {
  claim result.size == minutes.size
  claim every at in 0..minutes.size {
    result[at] == appraise(Clerk(charter, minutes[..at]), minutes[at])
  }

  var clerk = Clerk(charter, []), found = List<Appraisal>()
  for minute in minutes {
    found.push(appraise(clerk, minute))
    clerk.hear(minute)
  }

  found
}

fn appraise(clerk: Clerk, minute: Minute) -> Appraisal {
  claim result.minute == minute and result.odds == clerk.odds(minute.supporters)
  claim (result.better is none)
    == every group: Coalition { clerk.odds(group).minority() <= result.odds.minority() }

  claim result.better is none or result.better == clerk.suggestion()

  odds = clerk.odds(minute.supporters)
  if clerk.suggestion() is some(best) and best.odds.minority() > odds.minority() {
    return Appraisal { minute, odds, better: best }
  }

  Appraisal { minute, odds, better: none }
}
