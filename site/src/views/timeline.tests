import test_tabs { BrowserTab, css }
import ../visitor { newcomer, renewing }

with test_tabs

// Where each mark begins and ends, in days from the left edge of a chart of 29 days.
fn days_covered(tab: BrowserTab, selector: Str) -> List<(Int, Int)> {
  chart = tab.bounding_box(css(".calendar"))
  tab.bounding_boxes(css(selector)).map(box => {
    (day_at((box.x - chart.x) / chart.width), day_at((box.x + box.width - chart.x) / chart.width))
  })
}

fn day_at(fraction: F64) -> Int {
  (fraction * 29.0).round().to_int() else panic("the chart has no width")
}

test "the bars cover the days of waiting, and the days that each paper is valid" {
  tab = newcomer(visa_expires: "2027-03-12")
  expect tab.texts(css(".tick")) == ["Mar 1", "Mar 8", "Mar 15", "Mar 22", "Mar 29"]
  expect tab.texts(css(".name"))[..4]
    == ["– Entry visa", "1 Photo strip", "2 Employer's guarantee", "3 Medical certificate"]
  expect days_covered(tab, ".lane .waiting")
    == [(0, 1), (0, 2), (0, 2), (2, 8), (8, 14), (8, 22), (14, 16), (14, 19), (23, 27)]
  expect days_covered(tab, ".lane .expires") == [(0, 12), (2, 23), (2, 12), (16, 26)]
  expect days_covered(tab, ".calendar .finish") == [(28, 29)]
}

test "a dot marks each day that a paper is shown" {
  tab = newcomer()
  chart = tab.bounding_box(css(".calendar"))
  dots = tab.bounding_boxes(css(".lane[aria-label^='Tax number'] .shown"))
  half_day = 0.5 / 29.0
  expect dots.map(dot => day_at((dot.x + dot.width / 2.0 - chart.x) / chart.width - half_day))
    == [14, 23, 28]
  expect tab.name_of(css(".lane[aria-label^='Tax number']"))
    == "Tax number: in hand from Mar 15, and shown on Mar 15, Mar 24 and Mar 29."
}

// Both the Revenue Office and the Migration Bureau see the lease on March 9.
test "a day on which a paper is shown twice is read out once" {
  expect newcomer().name_of(css(".lane[aria-label^='Lease']"))
    == "Lease: in hand from Mar 9 through Mar 7, 2028, and shown on Mar 9, Mar 15 and Mar 29."
}

test "each copy of a paper has its own bar, with the days on which that one is shown" {
  tab = renewing("2027-03-07", "2027-03-10", arrives: "2027-03-15")
  expect tab.texts(css(".name"))[..2]
    == ["– Passport (valid through Mar 10, 2027)", "– Passport (valid through Mar 1, 2037)"]
  expect days_covered(tab, ".lane[aria-label^='Passport'] .valid") == [(0, 10), (14, 29)]
  expect ["Mar 1 ", "Mar 15 "].map(
    from => tab.name_of(css(".lane[aria-label^='Passport: in hand from {from}']"))
  )
    == [
      "Passport: in hand from Mar 1 through Mar 10, 2027, and shown on Mar 1, Mar 2, Mar 3 and Mar 9.",
      "Passport: in hand from Mar 15 through Mar 1, 2037, and shown on Mar 15 and Mar 29.",
    ]
}
