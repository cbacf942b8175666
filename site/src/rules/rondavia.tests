import ./papers { Paper }
import ./slots { can_fill }

test "each way has its own id and task, since answers and buttons go by them" {
  expect Set.of(all_ways.map(way => way.id)).size == all_ways.size
  expect Set.of(all_ways.map(way => way.task)).size == all_ways.size
}

test "every office opens on some day, and someone with every paper satisfies it" {
  for way in all_ways {
    expect not way.office.open_on.is_empty() and can_fill(way.slots, Paper.all)
  }
}

test "she's asked for an expiry date on just the papers that are issued with one" {
  for way in all_ways { expect way.gives.can_expire == (way.lasts is not none) }
}

test "every paper but the file is asked for somewhere" {
  for paper in Paper.all {
    is_asked_for = all_ways.any(way => way.slots.any(slot => slot.accepts.has(paper)))
    expect is_asked_for == (paper != :file)
  }
}

test "only the driving license and the host's letter can't be applied for" {
  unobtainable = Paper.all.filter(paper => not all_ways.any(way => way.gives == paper))
  expect unobtainable == [:driving_license, :host_letter]
}
