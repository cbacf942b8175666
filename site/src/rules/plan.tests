import ./days { date_of, weekday }
import ./samples { Sample, held, monday, outline, way }
import ./ways { Holding, Way }

fn untidied_plan(ways: [Way], holdings: [Holding] = []) -> Plan {
  :planned(plan) =
    quickest(Situation { ways, held: holdings, start: monday }) else panic("there's no plan")
  plan
}

test "the way with fewer errands is taken when both are in time" {
  plan = untidied_plan([
    way(:guarantee, []),
    way(:lease, [[:guarantee]]),
    way(:lease, [], wait: 5),
    way(:visa, [], wait: 5),
    way(:file, [[:lease], [:visa]]),
  ])
  expect outline(plan.errands) == ["0: visa <-", "0: lease <-", "5: file <- lease visa"]
}

test "a paper is fetched twice if one copy can't last for both errands" {
  plan = untidied_plan([
    way(:medical, [], lasts: 2),
    way(:visa, [[:medical]], wait: 5),
    way(:file, [[:visa], [:medical]]),
  ])
  expect outline(plan.errands)
    == ["0: medical <-", "1: visa <- medical", "5: medical <-", "6: file <- visa medical"]
}

test "an instant errand is listed before those of its day that bring its paper" {
  plan = untidied_plan([
    way(:passport, [[:photos]]),
    way(:visa, [[:contract]]),
    way(:photos, [], wait: 0),
    way(:contract, [], wait: 0),
    way(:file, [[:passport], [:visa]]),
  ])
  expect outline(plan.errands) == [
    "0: contract <-",
    "0: photos <-",
    "0: passport <- photos",
    "0: visa <- contract",
    "1: file <- passport visa",
  ]
}

test "each errand of a plan can be run on just those that are listed before it" (sample: Sample) {
  :planned(plan) = quickest(sample.situation()) else return
  for i, errand in plan.errands {
    expect plan.situation.has_papers_for(errand, plan.errands[..i])
  }
}

test "a paper that she's known to hold is preferred to a supposed one" {
  plan = untidied_plan(
    [way(:file, [[:lease, :visa]])],
    [Holding { ..held(:lease), is_supposed: true }, held(:visa)],
  )
  expect outline(plan.errands) == ["0: file <- visa"]
}

test "a plan won't adopt errands that don't work, or that finish later" {
  var plan = untidied_plan([way(:visa, []), way(:file, [[:visa]])])
  [visa, file] = copy plan.errands else panic("there are two errands")
  expect not plan.adopt([file]) and not plan.adopt([visa])
  expect not plan.adopt([visa, Errand { ..file, day: file.day + 1 }])
  expect plan.adopt([file, visa]) and plan.errands == [visa, file]
}

// A plain model for the sample countries, whose ways have at most two slots. It keeps a calendar of
// the days on which each paper is in hand, and shares no code with the planner.
fn model_finish(situation: Situation, days: Int) -> Day? {
  var calendar = Set<(Paper, Day)>()
  end = monday + days
  for holding in situation.held {
    for day in holding.from..=(holding.until else end) { calendar.add((holding.paper, day)) }
  }

  for day in monday..end {
    // It goes round once for each way, so a paper is counted that day whichever is listed first.
    for it in situation.ways.flat_map(_ => situation.ways) {
      has_papers = match it.slots.map(
        slot => slot.accepts.filter(paper => calendar.has((paper, day)))
      ) {
        [only] => not only.is_empty()
        [first, second] => first.any(one => second.any(other => one != other))
        else => true
      }

      if not has_papers or not it.office.open_on.has(weekday(day)) { continue }
      date = date_of(day)
      if it.office.shut_on.any(shut => (shut.month, shut.day) == (date.month, date.day)) {
        continue
      }

      if situation.days_off.any(entry => entry is :trip(away) and away.first <= date <= away.last) {
        continue
      }

      if situation.days_off.has(:workday(weekday(day))) and it.gives != :file { continue }
      if it.gives == :file { return day }
      for age in 0..(it.lasts else days) { calendar.add((it.gives, day + it.wait + age)) }
    }
  }

  none
}

test "the finishing day is the one that a plain model finds" (sample: Sample) {
  situation = sample.situation()
  finish = if quickest(situation) is :planned(plan) { some(plan.finish) } else { none }
  expect finish == model_finish(situation, 80)
}
