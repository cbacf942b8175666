import ../visitor { in_days, march }
import ./days_off { Trip }
import ./examples { Example }
import ./rondavia { all_ways }

const today: Day = in_days(0).day_number()

// Amara and Yuna both finish then, if they have no days off.
const usual_date: Day = march(29).day_number()

fn trip_in_march(first: Int, last: Int) -> DayOff {
  :trip(Trip { first: march(first), last: march(last) })
}

fn cost_for(example: Example, days_off: [DayOff]) -> Cost? {
  cost_of_days_off(Answers { ..example.answers(in_days(0)), days_off }, all_ways, today)
}

test "an entry is named only if removing it alone would win days back" {
  expect cost_for(:just_landed, [trip_in_march(8, 12), trip_in_march(27, 28)]) == Cost {
    date: usual_date,
    culprits: [Culprit { entry: trip_in_march(8, 12), date: usual_date }],
  }

  expect cost_for(:just_landed, [trip_in_march(15, 19), trip_in_march(13, 21)])
    == Cost { date: usual_date, culprits: [] }
}

test "an entry is named only if removing it alone would get her a date" {
  expect cost_for(:short_visa, [trip_in_march(2, 4), trip_in_march(20, 21)]) == Cost {
    date: usual_date,
    culprits: [Culprit { entry: trip_in_march(2, 4), date: usual_date }],
  }
}

test "entries aren't blamed if they cost nothing, or if she'd have no date without them" {
  expect cost_for(:just_landed, []) is none
  expect cost_for(:just_landed, [trip_in_march(4, 8)]) is none
  expect cost_for(:no_way_in, [trip_in_march(8, 12)]) is none
}

// With those workdays, the questions stop before she's asked about a visa.
test "a paper that she wasn't asked about counts as not held" {
  var told = Example.just_landed.answers(in_days(0))
  told.days_off = [:workday(:tuesday), :workday(:thursday)]
  expect cost_of_days_off(told, all_ways, today) is not none
  told.replies.retain(reply => reply.paper != :visa)
  expect cost_of_days_off(told, all_ways, today) is none
}
