import ./samples { held, monday, way }
import ./ways { Holding }

const circle: List<Way> = [
  way(:bank_account, [[:lease]]),
  way(:lease, [[:payslip]]),
  way(:payslip, [[:bank_account]]),
]

test "nothing in a circle is within reach of empty hands" { expect within_reach(circle, []) == [] }

test "any one paper of a circle brings the rest within reach" {
  expect within_reach(circle, [:payslip]) == [:payslip, :lease, :bank_account]
}

test "a paper that would have to be shown twice opens nothing" {
  expect within_reach([way(:lease, [[:passport], [:passport]])], [:passport]) == [:passport]
}

test "a paper that's on its way counts as unexpired, and one past its last day doesn't" {
  situation = Situation {
    ways: [],
    held: [held(:visa, until: monday), Holding { paper: :lease, from: monday + 50 }],
    start: monday,
  }

  errand = Errand { way: way(:photos, [], lasts: 1), day: monday, brings: [] }
  leads = [Lead { errand, effort: 100 }]
  expect unexpired(situation, leads, monday) == [:visa, :photos, :lease]
  expect unexpired(situation, leads, monday + 1) == [:photos, :lease]
  expect unexpired(situation, leads, monday + 2) == [:lease]
}
