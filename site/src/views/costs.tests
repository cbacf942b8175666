import test_tabs { BrowserTab, css }
import ../rules/answers { Dates, Reply }
import ../rules/advice { advice_for }
import ../rules/days_off { DayOff, Trip }
import ../rules/examples { Example }
import ../rules/rondavia { all_ways }
import ../visitor {
  add_trip, add_workday, answer_all, begin, come_back, example, headline, in_days, newcomer_in_may,
}

with test_tabs

fn culprits(tab: BrowserTab) -> List<Text> { tab.texts(css(".culprit")) }

fn expect_what_if(tab: BrowserTab, date: Str) {
  expect tab.texts(css(".what-if")) == [
    "With no trips or workdays, you could finish on {date}. That isn't your date as long as you keep them.",
  ]
}

test "the trip that costs her days is named, and nothing is once she removes it" {
  tab = example("Amara")
  add_trip(tab, "03-08", "03-12")
  add_trip(tab, "03-27", "03-28")
  expect headline(tab) == "Thursday, April 1, 2027"
    and tab.is_visible("Your days off cost you 3 days")
  expect_what_if(tab, "Monday, March 29, 2027")
  expect culprits(tab) == [
    "Trip from Mar 8 to Mar 12, 2027: removing this alone would bring your date forward by 3 days.",
  ]
  tab.click("Remove this: Trip from Mar 8 to Mar 12, 2027")
  answer_all(tab, [])
  expect headline(tab) == "Monday, March 29, 2027" and tab.is_focused(css("h1"))
  expect tab.count(css(".cost")) == 0
}

test "of two workdays, the one that costs her a day is named" {
  tab = example("Amara")
  add_workday(tab, "Monday")
  expect tab.count(css(".cost")) == 0
  add_workday(tab, "Wednesday")
  expect culprits(tab)
    == ["Work on Wednesdays: removing this alone would bring your date forward by 1 day."]
}

test "if no single entry would win a day back, the page says so" {
  tab = example("Amara")
  add_trip(tab, "03-15", "03-19")
  add_trip(tab, "03-13", "03-21")
  expect headline(tab) == "Monday, April 5, 2027" and culprits(tab) == []
  expect_what_if(tab, "Monday, March 29, 2027")
  expect tab.is_visible("Removing just one of them wouldn't bring your date forward.")
}

// She's ready on March 29. Without the second trip she goes on the 30th, and without the first on
// the 29th.
test "each entry is given its own days, and not those of all of them" {
  tab = example("Amara")
  add_trip(tab, "03-29", "03-29")
  add_trip(tab, "03-30", "04-01")
  expect headline(tab) == "Friday, April 2, 2027"
    and tab.is_visible("Your days off cost you 4 days")
  expect culprits(tab) == [
    "Trip on Mar 29, 2027: removing this alone would bring your date forward by 4 days.",
    "Trip from Mar 30 to Apr 1, 2027: removing this alone would bring your date forward by 3 days.",
  ]
}

test "a file that she could finish on the day she starts is put off by a trip, but not a workday" {
  tab = begin()
  answer_all(tab, [
    ("a work contract", ""),
    ("a bank account", ""),
    ("a tax number", ""),
    ("a passport", "2031-03-01"),
    ("a residence card", "2028-01-01"),
    ("a lease", "2028-01-01"),
    ("a health card", "2028-01-01"),
  ])
  for is_working in [false, true] {
    if is_working { add_workday(tab, "Monday") }
    expect headline(tab) == "Monday, March 1, 2027"
    expect tab.texts(css(".summary")) == ["1 errand, on the day you start."]
    expect tab.count(css(".timeline")) == 0 and tab.count(css(".cost")) == 0
  }

  add_trip(tab, "03-01", "03-01")
  expect headline(tab) == "Tuesday, March 2, 2027"
    and tab.is_visible("Your days off cost you 1 day")
  expect tab.texts(css(".culprit b")) == ["Trip on Mar 1, 2027"]
}

test "a holiday isn't a cost of her days off" {
  tab = newcomer_in_may()
  expect tab.count(css(".cost")) == 0
  add_trip(tab, "06-14", "06-14")
  expect headline(tab) == "Tuesday, June 15, 2027" and tab.count(css(".cost")) == 0
}

test "the trip that costs her the date is named beside the circle, and can be corrected there" {
  tab = example("Yuna")
  add_trip(tab, "03-02", "03-04")
  add_trip(tab, "03-20", "03-21")
  expect tab.is_visible("No date can be promised") and tab.is_visible("Your days off are why")
  expect tab.texts(css(".circle"))
    == ["To get an entry visa you need a residence card, which needs an entry visa."]
  expect culprits(tab)
    == ["Trip from Mar 2 to Mar 4, 2027: removing this alone would get you a date."]
  expect not ["Mar 29", "March 29", "exception"].any(words => tab.screen().contains(words))
  tab.click("Change this: Trip from Mar 2 to Mar 4, 2027")
  tab.type("Last day away", "2027-03-03")
  tab.click("Save")
  answer_all(tab, [])
  expect headline(tab) == "Monday, March 29, 2027" and tab.is_focused(css("h1"))
  extended = tab.texts(css(".day")).filter(day => day.contains("Extend the entry visa"))
  expect extended.map(day => day.starts_with("Thu, Mar 4")) == [true]
}

test "two workdays that shut an office are both named, and removing either gets her the date" {
  tab = example("Amara")
  add_workday(tab, "Tuesday")
  add_workday(tab, "Thursday")
  expect tab.is_visible("No date can be promised") and tab.is_visible("Your days off are why")
  expect tab.texts(css(".culprit b")) == ["Work on Tuesdays", "Work on Thursdays"]
  tab.click("Remove this: Work on {each("Tuesdays", "Thursdays")}")
  answer_all(tab, [])
  expect headline(tab) == "Monday, March 29, 2027"
}

test "if no single entry would get her a date, the page says so" {
  tab = example("Yuna")
  add_trip(tab, "03-02", "03-04")
  add_trip(tab, "03-01", "03-05")
  expect tab.is_visible("Your days off are why") and culprits(tab) == []
  expect tab.has_text(css(".cost"), "Removing just one of them wouldn't get you one.")
}

test "a trip isn't blamed if she'd have no date without it" {
  tab = example("Dalia")
  add_trip(tab, "03-08", "03-12")
  expect tab.is_visible("No date can be promised") and tab.count(css(".cost")) == 0
  expect tab.has_text(css(".verdict"), "or an exception")
}

// She's stuck before she's asked about a visa, which she'd need with no workdays too.
test "workdays that stop the questions early may be why, but none is named" {
  tab = begin()
  add_workday(tab, "Tuesday")
  add_workday(tab, "Thursday")
  answer_all(tab, [("a passport", "2031-03-01")])
  expect tab.is_visible("No date can be promised") and tab.count(css(".cost")) == 0
  expect tab.has_text(css(".verdict"), "Your days off may be why")
  expect not tab.screen().contains("exception")
  tab.click("Remove: Work on Tuesdays")
  expect headline(tab).starts_with("Do you have")
}

test "she's told to ask for an exception if she'd be stuck with no workdays too" {
  tab = example("Dalia")
  if each(false, true) { add_workday(tab, "Friday") }
  expect tab.has_text(css(".verdict"), "it will take a paper from elsewhere, or an exception.")
  expect not tab.screen().contains("may be why")
}

// With no workdays she'd be asked about a lease, but she'd have a date whatever she said.
test "days off that are blamed aren't put in doubt by a question that's left" {
  var told = Example.just_landed.answers(in_days(0))
  told.replies.retain(reply => reply.paper != :lease)
  expect advice_for(told, all_ways, in_days(0).day_number()) is :ask(_)
  told.days_off = [:workday(:tuesday), :workday(:thursday)]
  tab = come_back(told)
  expect tab.is_visible("Your days off are why") and not tab.screen().contains("may be why")
}

test "a trip that puts the file over a year away is named too" {
  tab = example("Amara")
  tab.click("Add a trip")
  tab.type("First day away", "2027-03-29")
  tab.type("Last day away", "2028-03-01")
  tab.click("Save")
  answer_all(tab, [])
  expect headline(tab) == "Your file can't be finished within a year."
  expect culprits(tab)
    == ["Trip from Mar 29, 2027 to Mar 1, 2028: removing this alone would get you a date."]
}

test "days off aren't blamed if the file would be over a year away without them" {
  tab = begin()
  answer_all(tab, [("a residence card", "2035-01-01")], coming: [
    ("a passport", "2029-01-01", "2039-01-01"),
  ])
  if each(false, true) {
    add_trip(tab, "03-08", "03-12")
    add_workday(tab, "Monday")
  }

  expect headline(tab) == "Your file can't be finished within a year."
  expect tab.is_visible(
    "This guide looks no further than that. Check the dates on the papers that are on their way."
  )
  expect tab.count(css(".cost")) == 0 and not tab.has_text(css(".verdict"), "days off")
}

// This is about the most work that thirty trips can make. Her health card comes on Monday, January
// 10, 2028, and she's away on each of the next 30 days, of which 22 are weekdays.
test "thirty trips at the end of a long wait are each judged alone" {
  set_time_limit(120s)
  var told = Example.just_landed.answers(in_days(0))
  told.ruled_out = ["insurance"]
  told.record(Reply { paper: :insurance, dates: Dates { arrives: in_days(315) } }, all_ways)
  told.days_off =
    List.filled_by(30, i => DayOff.trip(Trip { first: in_days(315 + i), last: in_days(315 + i) }))
  tab = come_back(told)
  answer_all(tab, [])
  expect headline(tab) == "Wednesday, February 9, 2028" and culprits(tab).size == 22
  expect_what_if(tab, "Monday, January 10, 2028")
  expect culprits(tab)[5]
    == "Trip on Jan 17, 2028: removing this alone would bring your date forward by 23 days."
}
