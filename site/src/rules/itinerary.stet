// A plan as she reads it: where each paper comes from, and how much room each errand has.
import ./days { Day }
import ./errands { Errand }
import ./papers { Paper }
import ./plan { Plan }
import ./ways { Holding }

// The copy that goes in one slot. `from_step` is none for one that needs no errand of this plan.
pub data Proof { label: Text, holding: Holding, from_step: Int? }

pub data Step {
  key number: Int,
  errand: Errand,
  proofs: List<Proof>,
  // She can put any of the steps off as far as this, and still finish on time.
  latest: Day,
  // The days on which later steps show the paper that this one gets.
  used_on: List<Day>,
  // Whether she could go sooner, but the paper would then expire before it's used.
  is_held_back: Bool,
}

pub fn steps_of(plan: Plan) -> List<Step> {
  claim result.size == plan.errands.size
  claim every i, step in result { step.errand == plan.errands[i] and step.number == i + 1 }
  claim every step in result { shows_what_it_brings(step.errand, step.proofs) }

  List.filled_by(plan.errands.size, i => {
    errand = plan.errands[i]
    proofs = proofs_for(plan, errand)
    used_on = days_used(plan, i + 1)
    Step {
      number: i + 1,
      errand,
      latest: latest_day(errand, proofs, used_on),
      proofs,
      used_on,
      is_held_back: could_go_sooner(plan, errand),
    }
  })
}

spec fn shows_what_it_brings(errand: Errand, proofs: [Proof]) -> Bool {
  proofs.size == errand.brings.size
    and every i, it in proofs { it.holding.covers(errand.brings[i], errand.day) }
}

fn proofs_for(plan: Plan, errand: Errand) -> List<Proof> {
  claim shows_what_it_brings(errand, result)

  List.filled_by(
    errand.brings.size,
    i => proof_for(plan, errand.way.slots[i].label, errand.brings[i], errand.day),
  )
}

// A copy that she holds is preferred, and then the one that lasts longest.
fn proof_for(plan: Plan, label: Str, paper: Paper, day: Day) -> Proof {
  claim result.holding.covers(paper, day)

  var copies = plan.situation.held.map(holding => Proof { label, holding, from_step: none })
  for i, errand in plan.errands {
    copies.push(Proof { label, holding: errand.issue(), from_step: i + 1 })
  }

  valid = copies.filter(it => it.holding.covers(paper, day))
  valid.max_by(it => (it.from_step is none, it.holding.until else Int.max_value()))
    else panic("a plan has every paper in hand")
}

fn days_used(plan: Plan, step_number: Int) -> List<Day> {
  users = plan.errands.filter(user => proofs_for(plan, user).any(it => it.from_step == step_number))
  users.map(user => user.day)
}

// It's measured against the other steps' own days, and they only ever move later. That's why
// several steps can be put off at once.
fn latest_day(errand: Errand, proofs: [Proof], used_on: [Day]) -> Day {
  first_use = used_on.min() else return errand.day
  var latest = errand.day
  for day in errand.day..=first_use - errand.way.wait {
    if errand.way.office.is_open(day) and not proofs.any(it => it.holding.has_expired(day)) {
      latest = day
    }
  }

  latest
}

fn could_go_sooner(plan: Plan, errand: Errand) -> Bool {
  for day in plan.situation.start..errand.day {
    has_papers = errand.brings.all(paper => plan.situation.will_have(plan.errands, paper, day))
    if has_papers and errand.way.office.is_open(day) { return true }
  }

  false
}

// Whether nothing stands in the step's way by `today`, so that she may have run it already.
pub fn Step.could_be_done(self, today: Day) -> Bool {
  not @is_held_back and @proofs.all(it => it.from_step is none and it.holding.from <= today)
}

// The steps of each day that has any.
pub fn by_day(steps: [Step]) -> Map<Day, List<Step>> {
  var days = Map<Day, List<Step>>()
  for step in steps { days.get_or_insert(step.errand.day, []).push(step) }
  days
}
