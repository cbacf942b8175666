import time
import ./days { weekday }
import ./papers { Paper }
import ./slots { can_fill }

test "each way has its own id and task, since answers and buttons go by them" {
  expect Set.of(all_ways.map(way => way.id)).size == all_ways.size
  expect Set.of(all_ways.map(way => way.task)).size == all_ways.size
}

test "every office opens on some day, and someone with every paper satisfies it" {
  for way in all_ways {
    expect not way.office.open_on.is_empty() and can_fill(way.slots, Paper.all)
  }
}

test "she's asked for an expiry date on just the papers that are issued with one" {
  for way in all_ways { expect way.gives.can_expire == (way.lasts is not none) }
}

test "every paper but the file is asked for somewhere" {
  for paper in Paper.all {
    is_asked_for = all_ways.any(way => way.slots.any(slot => slot.accepts.has(paper)))
    expect is_asked_for == (paper != :file)
  }
}

test "only the driving license and the host's letter can't be applied for" {
  unobtainable = Paper.all.filter(paper => not all_ways.any(way => way.gives == paper))
  expect unobtainable == [:driving_license, :host_letter]
}

// In 2027 three of them are on a weekend, and 2028 is a leap year.
test "every office but the guesthouse is shut on the five holidays, and on no day in their place" {
  year = each(2026, 2027, 2028, 2199)
  first = time.Date.of(year, 1, 1) else panic("it's in the calendar")
  for date in first.through(time.Date.of(year, 12, 31) else panic("it's in the calendar")) {
    is_holiday = ["01-01", "05-01", "06-14", "12-25", "12-26"].any(it => "{date}".ends_with(it))
    day = date.day_number()
    for way in all_ways {
      expect way.office.is_open(day)
        == (way.id == "lodging-slip" or (way.office.open_on.has(weekday(day)) and not is_holiday))
    }
  }
}
