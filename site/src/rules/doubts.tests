import ../visitor { in_days }
import ./answers { Dates, Reply }
import ./rondavia { all_ways }
import ./samples { way }

// Whether she'd be warned of an errand that takes just a visa, this many days from today.
fn lacks_a_visa(told: Answers, days: Int) -> Bool {
  doubt_about(told, all_ways, way(:lease, [[:visa]]), in_days(days).day_number()) is not none
}

test "a copy in hand counts on any day through its last, and one on its way from its arrival" {
  visa = Reply {
    paper: :visa,
    dates: Dates { expires: in_days(-10) },
    renewal: Dates { arrives: in_days(-6), expires: in_days(-3) },
  }

  days = each(-400, -10, -9, -7, -6, -3, -2)
  expect lacks_a_visa(Answers { first_day: in_days(0), replies: [visa] }, days)
    == (days is -9 | -7 | -2)
}

// An extension takes 5 days, and lasts for 30.
test "marking an errand for a paper tells the page something about it" {
  days = each(-36, -35, -6, -5)
  extension = Visit { way_id: "visa-extension", date: in_days(-40) }
  expect not lacks_a_visa(Answers {}, days)
  expect lacks_a_visa(Answers { visits: [extension] }, days) == (days is -36 | -5)
}

test "photos or a contract from an errand count from that errand's day" {
  (way_id, paper) = each(("photos", Paper.photos), ("contract", Paper.contract))
  told = Answers { visits: [Visit { way_id, date: in_days(0) }] }
  days = each(-1, 0, 179, 180)
  doubt = doubt_about(told, all_ways, way(:lease, [[paper]]), in_days(days).day_number())
  expect (doubt is not none) == (days == -1 or (days == 180 and paper == :photos))
}

// The groups of slots that can't be filled, though they could be with any one slot fewer.
fn smallest_failures(slots: [Slot], in_hand: [Paper]) -> List<List<Slot>> {
  var groups: List<List<Slot>> = [[]]
  for slot in slots { groups += groups.map(group => group + [slot]) }
  groups.filter(group => {
    not can_fill(group, in_hand)
      and group.all(left_out => can_fill(group.filter(slot => slot != left_out), in_hand))
  })
}

const few_papers: [Paper; 5] = [:passport, :visa, :lease, :payslip, :photos]

fn picked(bits: u8) -> List<Paper> {
  few_papers.filter(
    paper => (bits >> (few_papers.find(paper) else panic("it's one of them"))) & 1 == 1
  )
}

test "a warning names just the proofs that have a part in stopping her" (
  accepts: [u8; 5],
  denied: u8,
) {
  slots = List.filled_by(5, i => Slot { label: "{i}", accepts: picked(accepts[i]) })
  told = Answers { replies: picked(denied).map(paper => Reply { paper }) }
  failures = smallest_failures(slots, picked(~denied))
  doubt = doubt_about(told, [], Way { ..way(:file, []), slots }, 0) else {
    expect failures == []
    return
  }

  expect failures != []
  expect doubt.missing == slots.filter(slot => failures.has([slot]))
  expect doubt.crowded
    == slots.filter(slot => failures.any(group => group.size > 1 and group.has(slot)))
}
