// What it means for a list of errands to work. The planner's claims are all stated in these terms.
import ./days { Day }
import ./days_off { DayOff }
import ./papers { Paper }
import ./slots { fills }
import ./ways { Holding, Office, Way }

// The ways that are open to a new hire, what she holds, and the first day that she can go out.
pub data Situation { ways: List<Way>, held: List<Holding>, start: Day, days_off: List<DayOff> = [] }

// Whether the office is open on `day`, and she's free to go there.
pub fn Situation.can_visit(self, office: Office, day: Day) -> Bool {
  office.is_open(day) and not @days_off.any(entry => entry.keeps_her_from(office, day))
}

// `brings` has a paper for each of the way's slots.
pub data Errand { way: Way, day: Day, brings: List<Paper> }

pub fn Errand.issue(self) -> Holding { @way.issue(@day) }

pub fn Errand.finishes_file(self) -> Bool { @way.gives == :file }

// Whether it's on an earlier day, or is instant where the other isn't.
pub spec fn comes_before(errand: Errand, other: Errand) -> Bool {
  errand.day < other.day
    or (errand.day == other.day and errand.way.is_instant() and not other.way.is_instant())
}

// Whether the errand's paper has arrived by `day`, and hasn't expired.
pub spec fn provides(errand: Errand, paper: Paper, day: Day) -> Bool {
  way = errand.way
  age = day - (errand.day + way.wait)
  way.gives == paper and age >= 0 and (if way.lasts is some(lasts) { age < lasts })
}

// Whether she'll have a valid copy on `day`, either one that she holds or one from an errand.
pub spec fn is_in_hand(situation: Situation, errands: [Errand], paper: Paper, day: Day) -> Bool {
  (any holding in situation.held { holding.covers(paper, day) })
    or (any errand in errands { provides(errand, paper, day) })
}

// Whether she can go to the office, and it takes these papers, if she has them.
pub fn Situation.allows(self, errand: Errand) -> Bool {
  @ways.has(errand.way)
    and errand.day >= @start
    and @can_visit(errand.way.office, errand.day)
    and fills(errand.brings, errand.way.slots)
}

pub spec fn can_run(situation: Situation, errand: Errand, others: [Errand]) -> Bool {
  situation.allows(errand)
    and every paper in errand.brings { is_in_hand(situation, others, paper, errand.day) }
}

pub spec fn is_workable(situation: Situation, errands: [Errand]) -> Bool {
  every errand in errands { can_run(situation, errand, errands) }
}

pub fn Errand.covers(self, paper: Paper, day: Day) -> Bool {
  claim result == provides(self, paper, day)

  @way.gives == paper and @issue().covers(paper, day)
}

pub fn Situation.will_have(self, errands: [Errand], paper: Paper, day: Day) -> Bool {
  claim result == is_in_hand(self, errands, paper, day)

  @held.any(holding => holding.covers(paper, day))
    or errands.any(errand => errand.covers(paper, day))
}

pub fn Situation.has_papers_for(self, errand: Errand, others: [Errand]) -> Bool {
  errand.brings.all(paper => @will_have(others, paper, errand.day))
}

pub fn Situation.works(self, errands: [Errand]) -> Bool {
  claim result == is_workable(self, errands)

  errands.all(errand => @has_papers_for(errand, errands) and @allows(errand))
}

// The brief's two rules, worded apart from the code above: nobody is turned away at a counter.
pub proof fn nobody_is_turned_away(situation: Situation, errands: [Errand], errand: Errand) {
  require is_workable(situation, errands) and errands.has(errand)
  claim every paper in errand.brings {
    (any held in situation.held {
      held.paper == paper and held.from <= errand.day <= (held.until else errand.day)
    })
      or (any earlier in errands {
        earlier.way.gives == paper
          and earlier.day + earlier.way.wait <= errand.day
          and (earlier.day < errand.day or (earlier.way.wait == 0 and errand.way.wait > 0))
          and (if earlier.way.lasts is some(lasts) {
            errand.day < earlier.day + earlier.way.wait + lasts
          })
      })
  }

  claim errand.brings.size == errand.way.slots.size
  claim every i, slot in errand.way.slots { slot.accepts.has(errand.brings[i]) }
  claim every i, first in errand.brings {
    every j, second in errand.brings { i == j or first != second }
  }
}
