import time
import ./days { weekday }
import ./papers { Paper }
import ./slots { can_fill }

test "each way has its own id and task, since answers and buttons go by them" {
  expect Set.of(all_ways.map(way => way.id)).size == all_ways.size
  expect Set.of(all_ways.map(way => way.task)).size == all_ways.size
}

test "every office opens on some day, and someone with every paper satisfies it" {
  for way in all_ways {
    expect not way.office.open_on.is_empty() and can_fill(way.slots, Paper.all)
  }
}

test "she's asked for an expiry date on just the papers that are issued with one" {
  for way in all_ways { expect way.gives.can_expire == (way.lasts is not none) }
}

test "every paper but the file is asked for somewhere" {
  for paper in Paper.all {
    is_asked_for = all_ways.any(way => way.slots.any(slot => slot.accepts.has(paper)))
    expect is_asked_for == (paper != :file)
  }
}

test "only the driving license and the host's letter can't be applied for" {
  unobtainable = Paper.all.filter(paper => not all_ways.any(way => way.gives == paper))
  expect unobtainable == [:driving_license, :host_letter]
}

test "each way has its wait, and its paper lasts as long as it should" {
  expect all_ways.map(way => "{way.id} {way.wait} {way.lasts.map(days => "{days}") else "-"}") == [
    "passport 21 3650",
    "visa 10 90",
    "visa-extension 5 30",
    "contract 0 -",
    "birth-certificate 14 -",
    "translation 3 -",
    "photos 0 180",
    "guarantee 2 21",
    "lodging-slip 3 14",
    "medical 2 10",
    "bank-account 5 -",
    "postal-account 12 -",
    "lease 3 365",
    "guaranteed-lease 6 365",
    "payslip 7 60",
    "address-certificate 2 30",
    "provisional-address 9 10",
    "tax-number 6 -",
    "insurance 4 365",
    "residence-card 14 365",
    "file 1 -",
  ]
}

// In 2027 three of them are on a weekend, and 2028 is a leap year.
test "every office but the guesthouse is shut on the five holidays, and on no day in their place" {
  year = each(2026, 2027, 2028, 2199)
  first = time.Date.of(year, 1, 1) else panic("it's in the calendar")
  for date in first.through(time.Date.of(year, 12, 31) else panic("it's in the calendar")) {
    is_holiday = ["01-01", "05-01", "06-14", "12-25", "12-26"].any(it => "{date}".ends_with(it))
    day = date.day_number()
    for way in all_ways {
      expect way.office.is_open(day)
        == (way.id == "lodging-slip" or (way.office.open_on.has(weekday(day)) and not is_holiday))
    }
  }
}
