// The life of each paper in a plan, from applying for it to its last use.
import ./days { Day, weekday }
import ./itinerary { Proof, Step }
import ./plan { Plan }
import ./ways { Holding }

// `applied_on` and `step_number` are none for a paper that needs no errand of this plan.
pub data Lane {
  holding: Holding,
  used_on: List<Day>,
  step_number: Int? = none,
  applied_on: Day? = none,
}

// A paper that she holds gets a lane only if it's used, and arrives or expires during the plan.
pub fn lanes_of(plan: Plan, steps: [Step]) -> List<Lane> {
  var lanes = List<Lane>()
  for holding in plan.situation.held {
    users = steps.filter(step => step.proofs.any(it => is_held_copy(it, holding)))
    changes = holding.from > plan.situation.start or holding.has_expired(plan.finish + 1)
    if changes and not users.is_empty() {
      lanes.push(Lane { holding, used_on: users.map(step => step.errand.day) })
    }
  }

  for step in steps {
    if step.errand.finishes_file() { continue }
    lanes.push(Lane {
      holding: step.errand.issue(),
      used_on: step.used_on,
      step_number: step.number,
      applied_on: step.errand.day,
    })
  }

  lanes
}

fn is_held_copy(it: Proof, holding: Holding) -> Bool {
  it.from_step is none and it.holding == holding
}

// The Mondays to label, which are thinned out in a long plan so that there are at most five.
pub fn marked_mondays(start: Day, finish: Day) -> List<Day> {
  var mondays = List<Day>(), day = start + (7 - Int(weekday(start))) % 7
  while day <= finish {
    mondays.push(day)
    day += 7 * (finish - start + 1).ceil_div(35)
  }

  mondays
}

test "five Mondays at most are marked" (start: u16, days: u8) {
  marked = marked_mondays(start, Int(start) + days)
  expect marked.size <= 5
    and marked.all(day => weekday(day) == :monday and start <= day <= Int(start) + days)
  expect days < 6 or not marked.is_empty()
}
