// A rough count of the errands behind each paper. It only chooses between plans that are equally
// quick, so a poor count can cost a walk but never a day.
import ./days { Day }
import ./errands { Errand, Situation, is_in_hand, provides }
import ./papers { Paper }

// A paper that she hasn't been asked about costs a question, which is far less than an errand.
const question_effort = 1
const errand_effort = 100

// An errand is counted once for each chain that leads to it, so papers that renew each other can
// double the count every day. Those that reach this are taken to be equally hard.
const most_effort = 1_000_000_000

// The least effort that puts each paper in her hand on `day`. `efforts` has one for each errand.
pub fn least_efforts(
  situation: Situation,
  errands: [Errand],
  efforts: [Int],
  day: Day,
) -> Map<Paper, Int> {
  claim every paper: Paper {
    result.has(paper) == is_in_hand(situation, errands, paper, day)
  }

  var least = Map<Paper, Int>()
  for i, errand in errands {
    invariant every paper: Paper {
      least.has(paper) == errands[..i].any(done => provides(done, paper, day))
    }

    paper = errand.way.gives
    if errand.covers(paper, day) {
      least[paper] = min(efforts[i], least.get(paper) else efforts[i])
    }
  }

  for i, holding in situation.held {
    invariant every paper: Paper {
      least.has(paper)
        == (errands.any(done => provides(done, paper, day))
          or situation.held[..i].any(held => held.covers(paper, day)))
    }

    if holding.covers(holding.paper, day) {
      least[holding.paper] = if holding.is_supposed { question_effort } else { 0 }
    }
  }

  least
}

// The effort of an errand that brings these papers.
pub fn effort_of(brings: [Paper], least: Map<Paper, Int>) -> Int {
  behind = brings.sum(paper => least.get(paper) else panic("she only brings what's in hand"))
  min(errand_effort + behind, most_effort)
}
