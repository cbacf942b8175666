// A rough count of the errands behind each paper. It only chooses between plans that are equally
// quick, so a poor count can cost a walk but never a day.
import ./days { Day }
import ./errands { Errand, Situation, is_in_hand, provides }
import ./papers { Paper }

// A paper that she hasn't been asked about costs a question, which is far less than an errand.
const question_effort = 1
const errand_effort = 100

// An errand is counted once for each chain that leads to it, so papers that renew each other can
// double the count every day. Those that reach this are taken to be equally hard.
const most_effort = 1_000_000_000

// An errand that could be run, and the effort behind it.
pub data Lead { errand: Errand, effort: Int }

pub spec fn errands_of(leads: [Lead]) -> [Errand] { leads.map(lead => lead.errand) }

// The least effort that puts each paper in her hand on `day`.
pub fn least_efforts(situation: Situation, leads: [Lead], day: Day) -> Map<Paper, Int> {
  claim every paper: Paper {
    result.has(paper) == is_in_hand(situation, errands_of(leads), paper, day)
  }

  var least = Map<Paper, Int>()
  for i, lead in leads {
    invariant every paper: Paper {
      least.has(paper) == leads[..i].any(done => provides(done.errand, paper, day))
    }

    paper = lead.errand.way.gives
    if lead.errand.covers(paper, day) {
      least[paper] = min(lead.effort, least.get(paper) else lead.effort)
    }
  }

  for i, holding in situation.held {
    invariant every paper: Paper {
      least.has(paper)
        == (leads.any(done => provides(done.errand, paper, day))
          or situation.held[..i].any(held => held.covers(paper, day)))
    }

    if holding.covers(holding.paper, day) {
      least[holding.paper] = if holding.is_supposed { question_effort } else { 0 }
    }
  }

  least
}

// The effort of an errand that brings these papers.
pub fn effort_of(brings: [Paper], least: Map<Paper, Int>) -> Int {
  behind = brings.sum(paper => least.get(paper) else panic("she only brings what's in hand"))
  min(errand_effort + behind, most_effort)
}
