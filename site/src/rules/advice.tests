import time
import ../visitor { in_days }
import ./examples { Example }
import ./answers { Date, Dates, Reply, Visit }
import ./days { Weekday }
import ./days_off { Trip }
import ./detours { find_detours }
import ./itinerary { steps_of }
import ./lanes { bands_of, lanes_of }
import ./rondavia { all_ways, holidays }
import ./verdict { verdict_for }

// The claims say nothing about a call that panics or never ends, so this runs all that the page
// would. Each date is some days from today, and may be in the past or after the paper's last day.
data Typed {
  today: Date,
  first_day: i8,
  passport_expires: u8,
  others: [(Paper, i8?, i8?, (i8, i8)?)?; 6],
  visits: [(u8, u8)?; 3],
  ruled_out: [u8?; 2],
  trips: [(i8, i8)?; 3],
  workdays: [Weekday?; 2],
}

fn Typed.date(self, days: Int) -> Date {
  Date.of(time.Date.from_day_number(@today.day_number() + days)) else @today
}

fn errand_id(at: u8) -> Text { all_ways[at % (all_ways.size - 1)].id }

fn Typed.answers(self) -> Answers {
  var told = Answers {
    first_day: @date(@first_day),
    ruled_out: @ruled_out.filter_map(at => errand_id(try at)),
  }

  told.record(Reply { paper: :visa, dates: Dates { expires: @date(200) } }, all_ways)
  told.record(
    Reply { paper: :passport, dates: Dates { expires: @date(@passport_expires) } },
    all_ways,
  )
  for (paper, arrives, expires, second) in @others.filter_map(other => other) {
    if paper == :file { continue }
    dates = Dates {
      arrives: arrives.map(days => @date(days)),
      expires: expires.map(days => @date(days)),
    }

    renewal = second.map(((first, last)) => Dates { arrives: @date(first), expires: @date(last) })
    told.record(Reply { paper, dates, renewal }, all_ways)
  }

  told.visits = @visits.filter_map(visit => visit.map(((at, ago)) => Visit {
    way_id: errand_id(at),
    date: @date(-Int(ago)),
  }))

  for (one_end, other_end) in @trips.filter_map(trip => trip) {
    (one, other) = (@date(one_end), @date(other_end))
    told.days_off.push(:trip(Trip { first: min(one, other), last: max(one, other) }))
  }

  for day in @workdays.filter_map(day => day) { told.days_off.push(:workday(day)) }
  told
}

test "whatever she types, the questions end in a plan or a knot that can be drawn" (typed: Typed) {
  var told = typed.answers()
  today = typed.today.day_number()
  while advice_for(told, all_ways, today) is :ask(question) {
    // Pushing the reply keeps her visits, as if she had marked them afterward.
    told.replies.push(Reply { paper: question.paper })
  }

  match verdict_for(told, all_ways, today) {
    :go(plan, cost) => {
      if cost is some(it) { expect it.date < plan.finish }
      for band in bands_of(told.days_off, holidays, told.start(today), plan.finish) {
        during = plan.errands.filter(errand => band.first <= errand.day <= band.last)
        expect during.all(errand => match band.kind {
          :trip => false
          :workday => errand.way.office.name == "Onboarding desk"
          :holiday => errand.way.office.name == "Station Guesthouse"
        })
      }

      steps = steps_of(plan)
      expect lanes_of(plan, steps).all(lane => not lane.used_on.is_empty())
      expect find_detours(plan, all_ways).all(detour => not detour.instead.is_empty())
      expect plan.errands.all(errand => not told.unasked().has(errand.way.gives))
    }
    other => {
      :stuck(_, shown) = other else panic("nothing that she typed is a year away")
      :stuck(_, knots) = advice_for(told, all_ways, today) else panic("the advice agrees")
      expect not knots.is_empty() and not shown.is_empty()
      expect told.situation(all_ways, today).ways != all_ways
        or knots.all(knot => not knot.circles().is_empty())
    }
  }
}

// Finishes the interview with "No", and ranks how it ends: by the date, then a long wait, then a
// knot.
fn outcome(told: Answers, reply: Reply, today: Day) -> (Int, Day) {
  var all_told = told
  all_told.record(reply, all_ways)
  loop {
    match advice_for(all_told, all_ways, today) {
      :ask(question) => all_told.replies.push(Reply { paper: question.paper })
      :go(plan) => return (0, plan.finish)
      :too_far => return (1, 0)
      :stuck(_, _) => return (2, 0)
    }
  }
}

test "two copies end no worse than either alone, even if one is over a year away" {
  set_time_limit(120s)
  paper = each(Paper.passport, :visa)
  in_hand = Dates { expires: in_days(each(-1, 1, 9)) }
  arrives = each(1, 14, 400)
  coming = Dates { arrives: in_days(arrives), expires: in_days(arrives + each(0, 99)) }
  told = Example.just_landed.answers(in_days(0))
  today = in_days(0).day_number()
  both = outcome(told, Reply { paper, dates: in_hand, renewal: coming }, today)
  expect [in_hand, coming].all(dates => both <= outcome(told, Reply { paper, dates }, today))
}
