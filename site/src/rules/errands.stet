// What it means for a list of errands to work. The planner's claims are all stated in these terms.
import ./days { Day }
import ./papers { Paper }
import ./slots { fills }
import ./ways { Holding, Way }

// The ways that are open to a new hire, what she holds, and the first day that she can go out.
pub data Situation { ways: List<Way>, held: List<Holding>, start: Day }

// `brings` has a paper for each of the way's slots.
pub data Errand { way: Way, day: Day, brings: List<Paper> }

pub fn Errand.issue(self) -> Holding { @way.issue(@day) }

pub fn Errand.finishes_file(self) -> Bool { @way.gives == :file }

// Whether she'll have a valid copy on `day`, either one that she holds or one from an errand.
pub fn Situation.is_in_hand(self, errands: [Errand], paper: Paper, day: Day) -> Bool {
  @held.any(holding => holding.covers(paper, day))
    or errands.any(errand => errand.issue().covers(paper, day))
}

// Whether the office is open and takes these papers, if she has them.
pub fn Situation.allows(self, errand: Errand) -> Bool {
  @ways.has(errand.way)
    and errand.day >= @start
    and errand.way.office.is_open(errand.day)
    and fills(errand.brings, errand.way.slots)
}

pub fn Situation.can_run(self, errand: Errand, others: [Errand]) -> Bool {
  @allows(errand) and errand.brings.all(paper => @is_in_hand(others, paper, errand.day))
}

pub fn Situation.is_workable(self, errands: [Errand]) -> Bool {
  errands.all(errand => @can_run(errand, errands))
}

// The brief's two rules, worded apart from the code above: nobody is turned away at a counter.
pub proof fn nobody_is_turned_away(situation: Situation, errands: [Errand], errand: Errand) {
  require situation.is_workable(errands) and errands.has(errand)
  claim every paper in errand.brings {
    (any held in situation.held {
      held.paper == paper and held.from <= errand.day <= (held.until else errand.day)
    })
      or (any earlier in errands {
        earlier.way.gives == paper
          and earlier.day < earlier.day + earlier.way.wait <= errand.day
          and (if earlier.way.lasts is some(lasts) {
            errand.day < earlier.day + earlier.way.wait + lasts
          })
      })
  }

  claim errand.brings.size == errand.way.slots.size
  claim every i, first in errand.brings {
    every j, second in errand.brings { i == j or first != second }
  }
}
