// The life of each paper in a plan, from applying for it to its last use.
import ./days { Day, Holiday, weekday }
import ./days_off { DayOff }
import ./itinerary { Proof, Step }
import ./plan { Plan }
import ./ways { Holding }

// `applied_on` and `step_number` are none for a paper that needs no errand of this plan.
pub data Lane {
  holding: Holding,
  used_on: List<Day>,
  step_number: Int? = none,
  applied_on: Day? = none,
}

// A paper that she holds gets a lane only if it's used, and arrives or expires during the plan.
pub fn lanes_of(plan: Plan, steps: [Step]) -> List<Lane> {
  var lanes = List<Lane>()
  for holding in plan.situation.held {
    users = steps.filter(step => step.proofs.any(it => is_held_copy(it, holding)))
    changes = holding.from > plan.situation.start or holding.has_expired(plan.finish + 1)
    if changes and not users.is_empty() {
      lanes.push(Lane { holding, used_on: users.map(step => step.errand.day) })
    }
  }

  for step in steps {
    if step.errand.finishes_file() { continue }
    lanes.push(Lane {
      holding: step.errand.issue(),
      used_on: step.used_on,
      step_number: step.number,
      applied_on: step.errand.day,
    })
  }

  lanes
}

fn is_held_copy(it: Proof, holding: Holding) -> Bool {
  it.from_step is none and it.holding == holding
}

pub table BandKind | title: Str {
  trip             | "Trip"
  workday          | "Workday"
  holiday          | "Holiday"
}

// Days in a row of one kind, including both ends. Bands of different kinds may overlap.
pub data Band { kind: BandKind, first: Day, last: Day }

pub fn bands_of(days_off: [DayOff], holidays: [Holiday], start: Day, finish: Day) -> List<Band> {
  var bands = List<Band>()
  for kind in BandKind.all {
    for day in start..=finish {
      is_marked = match kind {
        :trip => days_off.any(entry => entry is :trip(_) and entry.falls_on(day))
        :workday => days_off.has(:workday(weekday(day)))
        :holiday => holidays.any(holiday => holiday.falls_on(day))
      }

      if not is_marked { continue }
      if bands.last() is some(band) and band.kind == kind and band.last == day - 1 {
        bands[bands.size - 1].last = day
      } else {
        bands.push(Band { kind, first: day, last: day })
      }
    }
  }

  bands
}

// The Mondays to label, which are thinned out in a long plan so that there are at most five.
pub fn marked_mondays(start: Day, finish: Day) -> List<Day> {
  var mondays = List<Day>(), day = start + (7 - Int(weekday(start))) % 7
  while day <= finish {
    mondays.push(day)
    day += 7 * (finish - start + 1).ceil_div(35)
  }

  mondays
}

test "five Mondays at most are marked" (start: u16, days: u8) {
  marked = marked_mondays(start, Int(start) + days)
  expect marked.size <= 5
    and marked.all(day => weekday(day) == :monday and start <= day <= Int(start) + days)
  expect days < 6 or not marked.is_empty()
}
