import ./samples { Hire, held, monday, way }
import ./ways { Holding, Way }

fn finishing_day(ways: [Way], holdings: [Holding]) -> Day? {
  :finishes(leads, last) =
    survey(Situation { ways, held: holdings, start: monday }) else return none
  leads[last].errand.day
}

test "waits add up, and a closed office adds more" {
  clinic = way(:medical, [], wait: 5)
  expect finishing_day([clinic, way(:file, [[:medical]])], []) == monday + 5
  expect finishing_day([clinic, way(:file, [[:medical]], open_on: [:tuesday])], []) == monday + 8
}

test "a paper that's handed over on the spot can be shown that day, and that day counts" {
  studio = way(:photos, [], wait: 0, lasts: 2, open_on: [:monday])
  expect finishing_day([way(:file, [[:photos]]), studio], []) == monday
  expect finishing_day([way(:file, [[:photos]], open_on: [:tuesday]), studio], []) == monday + 1
  expect finishing_day([way(:file, [[:photos]], open_on: [:wednesday]), studio], []) is none
}

test "a longer chain wins if it's quicker" {
  ways = [
    way(:lease, [], wait: 9),
    way(:guarantee, [], wait: 2),
    way(:lease, [[:guarantee]], wait: 3),
    way(:file, [[:lease]]),
  ]
  expect finishing_day(ways, []) == monday + 5
}

test "a paper that expires is fetched late enough to last" {
  ways = [
    way(:medical, [], lasts: 2, open_on: [:monday]),
    way(:lease, [], wait: 4),
    way(:file, [[:medical], [:lease]]),
  ]
  expect finishing_day(ways, []) == monday + 8
}

test "she's stuck if a paper that can't be replaced runs out a day too soon" {
  ways = [way(:lease, [], wait: 4), way(:file, [[:visa], [:lease]])]
  expect finishing_day(ways, [held(:visa, until: monday + 4)]) == monday + 4
  late = Situation { ways, held: [held(:visa, until: monday + 3)], start: monday }
  expect survey(late) == :stuck(monday + 4, [:lease])
}

test "the search covers a year, and no more" {
  ways = [way(:file, [[:visa]])]
  expect finishing_day(ways, [Holding { paper: :visa, from: monday + 364 }]) == monday + 364
  late = Situation { ways, held: [Holding { paper: :visa, from: monday + 365 }], start: monday }
  expect survey(late) == :too_far
}

test "thinning the leads changes no errand's papers or effort" (hire: Hire) {
  situation = hire.situation()
  :finishes(leads, last) = survey(situation) else return
  var all = List<Lead>()
  for day in situation.start..=leads[last].errand.day {
    for round in Round.all {
      least = least_efforts(situation, all, day)
      all += leads_on(situation, day, round, least)
    }
  }

  expect leads == all
}

// Each day's pair takes both of yesterday's, so a count of the errands behind them doubles daily.
test "papers that keep renewing each other don't overflow the count of effort" {
  both: List<List<Paper>> = [[:visa], [:lease]]
  ways = [way(:visa, both, lasts: 1), way(:lease, both, lasts: 1), way(:file, [[:passport]])]
  expect finishing_day(ways, [
    held(:visa, until: monday),
    held(:lease, until: monday),
    Holding { paper: :passport, from: monday + 300 },
  ]) == monday + 300
}
