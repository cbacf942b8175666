import ../visitor { in_days }
import ./answers { Dates, Reply }
import ./examples { Example }
import ./rondavia { all_ways }
import ./samples { SampleDayOff, monday }

fn reason_for(told: Answers) -> Reason? {
  match verdict_for(told, all_ways, in_days(0).day_number()) {
    :stuck(reason, _) | :too_far(reason) => reason
    :ask(_) | :go(_, _) => none
  }
}

// The Migration Bureau opens on Tuesdays and Thursdays.
test "her days off are why, may be why or aren't, by what she'd be told without them" {
  var told = Example.just_landed.answers(in_days(0))
  told.days_off = [:workday(:tuesday), :workday(:thursday)]
  expect reason_for(told) is some(:days_off(culprits))
    and culprits.map(it => it.entry) == told.days_off
  told.replies.retain(reply => reply.paper != :visa)
  expect reason_for(told) == :maybe_days_off
  told.record(Reply { paper: :visa }, all_ways)
  expect reason_for(told) == :papers
}

test "a wait of over a year isn't put down to days off that make no difference" {
  var told = Example.just_landed.answers(in_days(0))
  told.ruled_out = ["tax-number"]
  told.record(Reply { paper: :tax_number, dates: Dates { arrives: in_days(400) } }, all_ways)
  if each(false, true) { told.days_off = [:workday(:monday)] }
  expect reason_for(told) == :long_wait
}

test "whatever her days off, each paper on one of her circles is shown on a circle" (
  is_dalia: Bool,
  visa_days: u8,
  entries: [SampleDayOff?; 4],
) {
  var told = (if is_dalia { Example.no_way_in } else { :just_landed }).answers(in_days(-56))
  for paper in told.unasked() { told.record(Reply { paper }, all_ways) }
  told.record(
    Reply { paper: :visa, dates: Dates { expires: in_days(visa_days % 9 - 56) } },
    all_ways,
  )
  told.days_off = entries.filter_map(it => it?.entry(6))
  :stuck(_, hers) = advice_for(told, all_ways, monday) else return
  lasting = if advice_for(Answers { ..told, days_off: [] }, all_ways, monday) is :stuck(_, knots) {
    knots
  } else {
    []
  }

  :stuck(_, drawn) = verdict_for(told, all_ways, monday) else panic("she's stuck")
  shown = drawn.flat_map(knot => knot.circles())
  for circle in (hers + lasting).flat_map(knot => knot.circles()) {
    expect circle.all(paper => shown.any(other => other.has(paper)))
  }
}
