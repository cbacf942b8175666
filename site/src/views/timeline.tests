import test_tabs { BrowserTab, css }
import ../visitor { add_trip, add_workday, example, newcomer, renewing, newcomer_in_may }

with test_tabs

// Where each mark begins and ends, in days from the left edge of a chart of 29 days.
fn days_covered(tab: BrowserTab, selector: Str) -> List<(Int, Int)> {
  chart = tab.bounding_box(css(".calendar"))
  tab.bounding_boxes(css(selector)).map(box => {
    (day_at((box.x - chart.x) / chart.width), day_at((box.x + box.width - chart.x) / chart.width))
  })
}

fn day_at(fraction: F64) -> Int {
  (fraction * 29.0).round().to_int() else panic("the chart has no width")
}

test "the bars cover the days of waiting, and the days that each paper is valid" {
  tab = newcomer(visa_expires: "2027-03-12")
  expect tab.texts(css(".tick")) == ["Mar 1", "Mar 8", "Mar 15", "Mar 22", "Mar 29"]
  expect tab.texts(css(".name"))[..4]
    == ["– Entry visa", "1 Photo strip", "2 Employer's guarantee", "3 Medical certificate"]
  expect days_covered(tab, ".lane .waiting")
    == [(0, 2), (0, 2), (2, 8), (8, 14), (8, 22), (14, 16), (14, 19), (23, 27)]
  expect days_covered(tab, ".lane .expires") == [(0, 12), (2, 23), (2, 12), (16, 26)]
  expect days_covered(tab, ".calendar .finish") == [(28, 29)]
}

test "photos have no stretch of waiting, even if they're taken after the chart begins" {
  tab = example("Amara")
  photos = ".lane[aria-label^='Photo strip']"
  expect days_covered(tab, "{photos} .valid") == [(0, 29)]
    and tab.count(css("{photos} .waiting")) == 0
  add_workday(tab, "Monday")
  expect days_covered(tab, "{photos} .valid") == [(1, 29)]
    and tab.count(css("{photos} .waiting")) == 0
}

test "a dot marks each day that a paper is shown" {
  tab = newcomer()
  chart = tab.bounding_box(css(".calendar"))
  dots = tab.bounding_boxes(css(".lane[aria-label^='Tax number'] .shown"))
  half_day = 0.5 / 29.0
  expect dots.map(dot => day_at((dot.x + dot.width / 2.0 - chart.x) / chart.width - half_day))
    == [14, 23, 28]
  expect tab.name_of(css(".lane[aria-label^='Tax number']"))
    == "Tax number: in hand from Mar 15, and shown on Mar 15, Mar 24 and Mar 29."
}

// Both the Revenue Office and the Migration Bureau see the lease on March 9.
test "a day on which a paper is shown twice is read out once" {
  expect newcomer().name_of(css(".lane[aria-label^='Lease']"))
    == "Lease: in hand from Mar 9 through Mar 7, 2028, and shown on Mar 9, Mar 15 and Mar 29."
}

test "each copy of a paper has its own bar, with the days on which that one is shown" {
  tab = renewing("2027-03-07", "2027-03-10", arrives: "2027-03-15")
  expect tab.texts(css(".name"))[..2]
    == ["– Passport (valid through Mar 10, 2027)", "– Passport (valid through Mar 1, 2037)"]
  expect days_covered(tab, ".lane[aria-label^='Passport'] .valid") == [(0, 10), (14, 29)]
  expect ["Mar 1 ", "Mar 15 "].map(
    from => tab.name_of(css(".lane[aria-label^='Passport: in hand from {from}']"))
  )
    == [
      "Passport: in hand from Mar 1 through Mar 10, 2027, and shown on Mar 1, Mar 2, Mar 3 and Mar 9.",
      "Passport: in hand from Mar 15 through Mar 1, 2037, and shown on Mar 15 and Mar 29.",
    ]
}

fn key_to_days(tab: BrowserTab) -> List<Text> { tab.texts(css(".legend li"))[5..] }

test "trips and workdays are marked as far as the chart goes, and its key names them" {
  tab = newcomer()
  expect key_to_days(tab) == []
  add_workday(tab, "Monday")
  for (first, last) in [
    ("02-20", "02-28"), ("03-05", "03-07"), ("03-06", "03-08"), ("03-30", "04-09"),
  ] {
    add_trip(tab, first, last)
  }

  expect days_covered(tab, ".calendar .trip") == [(4, 8)]
  expect days_covered(tab, ".calendar .workday") == [(0, 1), (7, 8), (14, 15), (21, 22), (28, 29)]
  expect key_to_days(tab) == ["Trip", "Workday"]
  expect tab.name_of(css(".legend .trip")) == "Mar 5 to Mar 8"
}

// This chart has 30 days, from May 17 through June 15.
test "a holiday is marked" {
  tab = newcomer_in_may()
  expect key_to_days(tab) == ["Holiday"] and tab.name_of(css(".legend .holiday")) == "Jun 14"
  (holiday, finish) =
    (tab.bounding_box(css(".calendar .holiday")), tab.bounding_box(css(".calendar .finish")))
  expect (holiday.x + holiday.width - finish.x).abs() < 1.0
    and (holiday.width - finish.width).abs() < 1.0
}
