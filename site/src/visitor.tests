// Steps that the page tests share. Their clock starts on Monday, March 1, 2027.
import json
import test_tabs { BrowserTab, css, open_blank_tab, open_tab, role }
import time
import ./rules/answers { Answers, Date }

pub fn in_days(days: Int) -> Date {
  today = time.Date.of(2027, 3, 1) else panic("it's in the calendar")
  Date.of(time.Date.from_day_number(today.day_number() + days)) else panic("it's too far off")
}

pub fn march(day: Int) -> Date { in_days(day - 1) }

pub fn headline(tab: BrowserTab) -> Text { tab.texts(css("h1")).join(" | ") }

pub fn begin(first_day: Str = "2027-03-01") -> BrowserTab {
  tab = open_tab("/")
  tab.type("First day you can run errands", first_day)
  tab.click("Start")
  tab
}

// Opens the page for someone who has been there before.
pub fn come_back(told: Answers) -> BrowserTab {
  tab = open_blank_tab()
  tab.store(:local, "answers", json.encode(told))
  tab.visit("/")
  tab
}

// Fills in the dates of a copy that's on its way, and saves. An empty `expires` isn't typed.
pub fn save_arrival(tab: BrowserTab, arrives: Str, expires: Str = "") {
  tab.type("Arrives on", arrives)
  if not expires.is_empty() { tab.type("Valid through", expires) }
  tab.click("Save")
}

// It's her answer in the dialog if one is open, and otherwise to the question.
pub fn say_on_its_way(tab: BrowserTab, arrives: Str, expires: Str = "") {
  place = if tab.count(css("dialog")) > 0 { "dialog" } else { ".question" }
  tab.click(css("{place} button", text: "It's on its way"))
  save_arrival(tab, arrives, expires)
}

// Answers every question that comes, with "No" unless the paper is listed. `held` pairs the words
// of a question, such as "a passport", with the last valid day, which is empty for a paper that
// doesn't expire. `coming` has papers that are on their way, with their first and last days.
pub fn answer_all(tab: BrowserTab, held: [(Str, Str)], coming: [(Str, Str, Str)] = []) {
  while headline(tab).starts_with("Do you have") {
    asked = headline(tab)
    if coming.first_where(it => asked == "Do you have {it.0}?") is some((_, first, last)) {
      say_on_its_way(tab, first, last)
      continue
    }

    (_, expires) = held.first_where(((paper, _)) => asked == "Do you have {paper}?") else {
      tab.click("No")
      continue
    }

    tab.click("Yes")
    if expires.is_empty() { continue }
    tab.type("Valid through", expires)
    tab.click("Save")
  }
}

// Someone who has just landed, with no more than she needed to get on the plane.
pub fn newcomer(
  first_day: Str = "2027-03-01",
  passport_expires: Str = "2031-01-01",
  visa_expires: Str = "2027-05-30",
) -> BrowserTab {
  tab = begin(first_day: first_day)
  answer_all(tab, [
    ("a passport", passport_expires),
    ("an entry visa", visa_expires),
    ("a work contract", ""),
  ])
  tab
}

// Without June 14, a Monday, she'd finish on that day.
pub fn newcomer_in_may() -> BrowserTab {
  newcomer(first_day: "2027-05-17", visa_expires: "2027-08-15")
}

// Someone with a contract, a visa and a passport, who has a new passport on its way.
pub fn renewing(visa_expires: Str, passport_expires: Str, arrives: Str) -> BrowserTab {
  tab = begin()
  tab.click("Yes")
  tab.type("Valid through", passport_expires)
  tab.click("I also have one on its way")
  save_arrival(tab, arrives, "2037-03-01")
  answer_all(tab, [("an entry visa", visa_expires), ("a work contract", "")])
  tab
}

// The number that the plan gives to the first errand with this task.
pub fn number_of(tab: BrowserTab, task: Str) -> Int {
  at = tab.texts(css(".step h4")).find_where(title => title.ends_with(task))
    else panic("the plan has no such errand")
  at + 1
}

pub fn rule_out(tab: BrowserTab, task: Str) {
  tab.click("I can't do this: errand {number_of(tab, task)}")
}

// She uses the errand's card if she can, and otherwise the folder.
pub fn mark_done(tab: BrowserTab, task: Str, date: Str) {
  is_listed = tab.texts(css(".step h4")).any(title => title.ends_with(task))
  if is_listed and tab.is_visible("I've done this: errand {number_of(tab, task)}") {
    tab.click("I've done this: errand {number_of(tab, task)}")
  } else {
    tab.click("I've done another errand")
    tab.click(role(:menuitem, task))
  }

  tab.type("When did you go?", date)
  tab.click("Mark as done")
}

pub fn example(person: Str) -> BrowserTab {
  tab = open_tab("/")
  tab.click(css("b", text: person))
  tab
}

// The days are in 2027, as in "03-08".
pub fn add_trip(tab: BrowserTab, first: Str, last: Str) {
  tab.click("Add a trip")
  tab.type("First day away", "2027-{first}")
  tab.type("Last day away", "2027-{last}")
  tab.click("Save")
}

pub fn add_workday(tab: BrowserTab, day: Str) {
  tab.click("Add a workday")
  tab.type("Day of the week", day)
  tab.click("Save")
}

pub fn entries(tab: BrowserTab) -> List<Text> { tab.texts(css(".days-off .entry span")) }

// Downloads the calendar file, and joins up the lines that were too long for it.
pub fn calendar_lines(tab: BrowserTab) -> List<Text> {
  tab.click("Add to calendar")
  [file] = tab.downloads() else panic("one file is downloaded")
  expect file.name == "errands.ics"
  file.text().replace("\r\n ", "").split_text("\r\n").list().map(line => "{line}")
}

// What the folder says of each copy of her passport.
pub fn passports(tab: BrowserTab) -> List<Text> {
  tab.texts(css("[aria-label='Change passport'] small"))
}

// What the form's three fields hold, while it has both copies.
pub fn dates_in_form(tab: BrowserTab) -> List<Text> {
  ["In your hand: Valid through", "Arrives on", "Valid through"].map(field => tab.value(field))
}
