import json
import ./errands { Situation }
import ./itinerary { steps_of }
import ./plan { Plan }
import ./samples { monday, outline, tidy_plan, trip, way }
import ./ways { Way }

fn plan_around(ways: [Way], days_off: [DayOff]) -> Plan {
  tidy_plan(Situation { ways, held: [], start: monday, days_off }) else panic("there's no plan")
}

fn desk_for(other: Way) -> Way {
  var desk = way(:file, [[other.gives]])
  desk.office.is_at_work = true
  desk
}

test "a trip includes both of its ends, and keeps her from the desk too" {
  photos = way(:photos, [])
  expect outline(plan_around([photos, desk_for(photos)], [trip(-3, 0), trip(2, 4)]).errands)
    == ["1: photos <-", "5: file <- photos"]
}

test "on a workday she goes only to the desk, in any week" {
  photos = way(:photos, [], wait: 6)
  expect outline(plan_around([photos, desk_for(photos)], [:workday(:monday)]).errands)
    == ["1: photos <-", "7: file <- photos"]
}

test "waits and expiry run on while she's away" {
  exam = way(:medical, [], wait: 2, lasts: 3)
  ways = [exam, desk_for(exam)]
  expect outline(plan_around(ways, [trip(1, 3)]).errands) == ["0: medical <-", "4: file <- medical"]
  expect outline(plan_around(ways, [trip(1, 4)]).errands) == ["5: medical <-", "7: file <- medical"]
}

test "an errand can't wait until a day off, and isn't held back by one" {
  ways = [way(:photos, []), way(:visa, [], wait: 6), way(:file, [[:photos], [:visa]])]
  steps = steps_of(plan_around(ways, [trip(0, 0), trip(4, 5), :workday(:sunday)]))
  expect steps.map(step => (step.errand.day - monday, step.latest - monday, step.is_held_back))
    == [(1, 1, false), (1, 3, false), (7, 7, false)]
}

test "a saved trip that ends before it begins isn't read" {
  expect json.try_decode<Trip>(`{"first":"2027-03-08","last":"2027-03-08"}`) is not none
  expect json.try_decode<Trip>(`{"first":"2027-03-08","last":"2027-03-07"}`) is none
}
