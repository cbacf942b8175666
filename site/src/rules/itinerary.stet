// A plan as she reads it: where each paper comes from, and how much room each errand has.
import ./days { Day }
import ./errands { Errand, Situation, can_run, is_in_hand, is_workable }
import ./papers { Paper }
import ./plan { Plan }
import ./ways { Holding }

part proofs/itinerary

// The copy that goes in one slot. `from_step` is none for one that needs no errand of this plan.
pub data Proof { label: Text, holding: Holding, from_step: Int? }

pub data Step {
  key number: Int,
  errand: Errand,
  proofs: List<Proof>,
  // She can put any of the steps off as far as this, and still finish on time.
  latest: Day,
  // The days on which later steps show the paper that this one gets.
  used_on: List<Day>,
  // Whether she could go sooner, but the paper would then expire before the last of those days.
  is_held_back: Bool,
}

pub fn steps_of(plan: Plan) -> List<Step> {
  claim result.size == plan.errands.size
  claim every i, step in result { step.errand == plan.errands[i] and step.number == i + 1 }
  claim every step in result { shows_what_it_brings(plan, step.errand, step.proofs) }
  claim every step in result { has_its_uses(result, step) }
  claim every step in result {
    every it in step.proofs {
      if it.from_step is some(number) { number < step.number }
    }
  }

  // She's told not to go sooner just if she could, and the paper would then run out before the day
  // that the warning names.
  claim every step in result {
    step.is_held_back
      == (has_earlier_day(plan, step.errand) and would_run_out(plan, step.errand, step.used_on))
  }

  claim every step in result {
    is_last_safe_day(plan, step.errand, step.proofs, step.used_on, step.latest)
  }

  // She's never told that an errand can wait until a day when it's shut or she can't go.
  claim every step in result {
    plan.situation.can_visit(step.errand.way.office, step.latest)
  }

  // Whichever steps she puts off, and to whichever of the days that she's offered, she's never
  // turned away, and her file is finished on the same day.
  claim every moved: List<Errand> {
    if is_put_off(plan, result, moved) {
      is_workable(plan.situation, moved)
        and any errand in moved { errand.finishes_file() and errand.day == plan.finish }
    }
  }

  // If that has her get a paper on the day that she shows it, then its card says to do that first.
  claim every moved: List<Errand> {
    if is_put_off(plan, result, moved) {
      every i, step in result {
        every j, user in result {
          if draws_on(user.proofs, step.number) and moved[j].day <= moved[i].day {
            moved[j].day == moved[i].day == step.latest and step.comes_first_on(step.latest)
          }
        }
      }
    }
  }

  all_proofs = plan.errands.map(errand => proofs_for(plan, errand))
  steps = List.filled_by(plan.errands.size, i => {
    errand = plan.errands[i]
    proofs = all_proofs[i]
    used_on = days_used(plan.errands, all_proofs, i + 1)
    Step {
      number: i + 1,
      errand,
      latest: latest_day(plan, errand, proofs, used_on),
      is_held_back: is_held_back(plan, errand, used_on),
      proofs,
      used_on,
    }
  })

  proof can_be_put_off(plan, steps)
  steps
}

// Whether `moved` has each step's errand on a day when she can go to its office, from the step's
// own day to its latest.
spec fn is_put_off(plan: Plan, steps: [Step], moved: [Errand]) -> Bool {
  moved.size == steps.size and every i, step in steps {
    moved[i].way == step.errand.way
      and moved[i].brings == step.errand.brings
      and step.errand.day <= moved[i].day <= step.latest
      and plan.situation.can_visit(step.errand.way.office, moved[i].day)
  }
}

// Whether each slot has its label, and a valid copy of its paper that comes from where it says.
spec fn shows_what_it_brings(plan: Plan, errand: Errand, proofs: [Proof]) -> Bool {
  proofs.size == errand.brings.size == errand.way.slots.size and every i, it in proofs {
    it.label == errand.way.slots[i].label
      and it.holding.covers(errand.brings[i], errand.day)
      and has_true_source(plan, it)
  }
}

spec fn has_true_source(plan: Plan, it: Proof) -> Bool {
  number = it.from_step else return plan.situation.held.has(it.holding)
  1 <= number <= plan.errands.size and is_issued_by(it.holding, plan.errands[number - 1])
}

spec fn is_issued_by(holding: Holding, errand: Errand) -> Bool {
  way = errand.way
  holding.paper == way.gives
    and holding.from == errand.day + way.wait
    and if way.lasts is some(lasts) {
      holding.until == holding.from + lasts - 1
    } else {
      holding.until is none
    }
}

spec fn draws_on(proofs: [Proof], step_number: Int) -> Bool {
  any it in proofs { it.from_step == step_number }
}

spec fn has_its_uses(steps: [Step], step: Step) -> Bool {
  (every user in steps {
    if draws_on(user.proofs, step.number) { step.used_on.has(user.errand.day) }
  })
    and every day in step.used_on {
      any user in steps {
        user.errand.day == day and draws_on(user.proofs, step.number)
      }
    }
}

// Whether she can go on `day`, her copies haven't expired, and the new paper comes in time.
spec fn is_safe_day(plan: Plan, errand: Errand, proofs: [Proof], used_on: [Day], day: Day) -> Bool {
  plan.situation.can_visit(errand.way.office, day)
    and (every it in proofs { day <= (it.holding.until else day) })
    and every use in used_on { day + errand.way.wait <= use }
}

// The last visit to the desk stays where it is, and so does an errand whose paper isn't used.
spec fn is_last_safe_day(
  plan: Plan,
  errand: Errand,
  proofs: [Proof],
  used_on: [Day],
  latest: Day,
) -> Bool {
  if errand.finishes_file() or used_on.is_empty() { return latest == errand.day }
  (latest == errand.day
      or latest > errand.day and is_safe_day(plan, errand, proofs, used_on, latest))
    and every day: Day {
      if day > latest { not is_safe_day(plan, errand, proofs, used_on, day) }
    }
}

fn proofs_for(plan: Plan, errand: Errand) -> List<Proof> {
  proved require plan.errands.has(errand)
  claim shows_what_it_brings(plan, errand, result)

  List.filled_by(
    errand.brings.size,
    i => proof_for(plan, errand.way.slots[i].label, errand.brings[i], errand.day),
  )
}

// A copy that she holds is preferred, and then the one that lasts longest.
fn proof_for(plan: Plan, label: Str, paper: Paper, day: Day) -> Proof {
  claim result.label == label
    and result.holding.covers(paper, day)
    and has_true_source(plan, result)

  var copies = plan.situation.held.map(holding => Proof { label, holding, from_step: none })
  for i, errand in plan.errands {
    invariant every it in copies { it.label == label and has_true_source(plan, it) }

    copies.push(Proof { label, holding: errand.issue(), from_step: i + 1 })
  }

  valid = copies.filter(it => it.holding.covers(paper, day))
  valid.max_by(it => (it.from_step is none, it.holding.until else Int.max_value()))
    else panic("a plan has every paper in hand")
}

// `all_proofs` has the proofs of each errand in turn.
fn days_used(errands: [Errand], all_proofs: [List<Proof>], step_number: Int) -> List<Day> {
  proved require all_proofs.size == errands.size
  claim every i, user in errands {
    if draws_on(all_proofs[i], step_number) { result.has(user.day) }
  }

  claim every day in result {
    any i, user in errands { user.day == day and draws_on(all_proofs[i], step_number) }
  }

  var days = List<Day>()
  for i, user in errands {
    if all_proofs[i].any(it => it.from_step == step_number) { days.push(user.day) }
  }

  days
}

// It's measured against the other steps' own days, and they only ever move later. That's why
// several steps can be put off at once.
fn latest_day(plan: Plan, errand: Errand, proofs: [Proof], used_on: [Day]) -> Day {
  claim is_last_safe_day(plan, errand, proofs, used_on, result)

  if errand.finishes_file() { return errand.day }
  first_use = used_on.min() else return errand.day
  var latest = errand.day
  for day in errand.day..=first_use - errand.way.wait {
    if plan.situation.can_visit(errand.way.office, day)
        and not proofs.any(it => it.holding.has_expired(day)) {
      latest = day
    }
  }

  latest
}

spec fn could_go_on(plan: Plan, errand: Errand, day: Day) -> Bool {
  plan.situation.can_visit(errand.way.office, day)
    and every paper in errand.brings { is_in_hand(plan.situation, plan.errands, paper, day) }
}

spec fn has_earlier_day(plan: Plan, errand: Errand) -> Bool {
  any day in plan.situation.start..errand.day { could_go_on(plan, errand, day) }
}

// Whether its paper would have run out by its last use, whichever sooner day she went on.
spec fn would_run_out(plan: Plan, errand: Errand, used_on: [Day]) -> Bool {
  lasts = errand.way.lasts else return false
  last_use = used_on.last() else return false
  every day in plan.situation.start..errand.day {
    if could_go_on(plan, errand, day) { day + errand.way.wait + lasts <= last_use }
  }
}

// Of the sooner days, it's enough to try the last, whose copy would last longest.
fn is_held_back(plan: Plan, errand: Errand, used_on: [Day]) -> Bool {
  claim result == (has_earlier_day(plan, errand) and would_run_out(plan, errand, used_on))

  last_use = used_on.last() else return false
  for day in reverse plan.situation.start..errand.day {
    has_papers = errand.brings.all(paper => plan.situation.will_have(plan.errands, paper, day))
    if has_papers and plan.situation.can_visit(errand.way.office, day) {
      return errand.way.issue(day).has_expired(last_use)
    }
  }

  false
}

// Whether nothing stands in the step's way by `today`, so that she may have run it already. The
// copy on its card may still be on its way, if she has another.
pub fn Step.could_be_done(self, situation: Situation, today: Day) -> Bool {
  not @is_held_back
    and @proofs.all(it => it.from_step is none and situation.will_have([], it.holding.paper, today))
}

// Whether its paper is shown on `day`, so that if she goes then, she has to do this first.
pub fn Step.comes_first_on(self, day: Day) -> Bool { @used_on.has(day) }

// The steps of each day that has any.
pub fn by_day(steps: [Step]) -> Map<Day, List<Step>> {
  claim every day, listed in result { listed == steps.filter(step => step.errand.day == day) }
  claim every step in steps { result.has(step.errand.day) }

  var days = Map<Day, List<Step>>()
  for step in steps { days.get_or_insert(step.errand.day, []).push(step) }
  days
}
