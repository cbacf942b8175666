import ./days { Day }
import ./errands { Errand, Situation, comes_before, is_workable }
import ./papers { Paper }
import ./reach { has_hope_on, is_stuck_since }
import ./survey { can_never_finish, cannot_finish_before, days_searched, survey }
import ./trace { trace_back }

// Only this file can make or change a plan, so every plan that the page shows keeps these claims.
pub type Plan {
  pub readonly situation: Situation,
  pub readonly errands: List<Errand>,
  pub readonly finish: Day,
}
  claim is_workable(@situation, @errands)
  claim any errand in @errands { errand.finishes_file() and errand.day == @finish }
  claim cannot_finish_before(@situation, @finish)
  claim are_sorted(@errands)

spec fn are_sorted(errands: [Errand]) -> Bool {
  every i in 0..errands.size {
    every j in 0..i { not comes_before(errands[i], errands[j]) }
  }
}

// When she's stuck, `reachable` has the papers that she could still have from the day `since` on.
pub type Outcome = planned(Plan) | stuck(since: Day, reachable: List<Paper>) | too_far

pub fn quickest(situation: Situation) -> Outcome {
  claim match result {
    :planned(plan) => plan.situation == situation and plan.finish < situation.start + days_searched
    :stuck(since, reachable) => can_never_finish(situation)
      and is_stuck_since(situation, since, reachable)
      and since < situation.start + days_searched
    :too_far => cannot_finish_before(situation, situation.start + days_searched)
      and has_hope_on(situation, situation.start + days_searched - 1)
  }

  match survey(situation) {
    :finishes(leads, last) => :planned(Plan {
      situation,
      errands: in_order(trace_back(situation, leads, last)),
      finish: leads[last].errand.day,
    })
    :stuck(since, reachable) => :stuck(since, reachable)
    :too_far => :too_far
  }
}

// Swaps in other errands if they work too, and finish on the same day.
pub fn Plan.adopt(edit self, errands: [Errand]) -> Bool {
  claim @situation == old @situation and @finish == old @finish

  if not finishes_on(errands, @finish) or not @situation.works(errands) { return false }
  @errands = in_order(errands)
  true
}

// The same finish for someone who holds no more than this plan counted on, if `errands` reach it.
pub fn Plan.moved_to(self, situation: Situation, errands: [Errand]) -> Plan? {
  proved require cannot_finish_before(situation, @finish)
  claim if result is some(moved) { moved.situation == situation and moved.finish == @finish }

  if not finishes_on(errands, @finish) or not situation.works(errands) { return none }
  Plan { situation, errands: in_order(errands), finish: @finish }
}

fn finishes_on(errands: [Errand], day: Day) -> Bool {
  errands.any(errand => errand.finishes_file() and errand.day == day)
}

fn in_order(errands: [Errand]) -> List<Errand> {
  claim every errand in result { errands.has(errand) }
  claim every situation: Situation {
    if is_workable(situation, errands) { is_workable(situation, result) }
  }

  claim every errand in errands { result.has(errand) }
  claim are_sorted(result)

  errands.sorted_by(errand => (errand.day, not errand.way.is_instant(), Int(errand.way.gives)))
}
