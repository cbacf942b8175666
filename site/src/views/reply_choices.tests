import json
import test_tabs { BrowserTab, css }
import ../rules/answers { Answers, Dates, Reply, Visit }
import ../rules/rondavia { all_ways }
import ../visitor { answer_all, begin, come_back, headline, in_days, mark_done }

with test_tabs

// Someone with a contract, whose passport and visa are valid through these days.
fn holding(passport: Str, visa: Str) -> BrowserTab {
  tab = begin()
  answer_all(tab, [("a passport", passport), ("an entry visa", visa), ("a work contract", "")])
  tab
}

fn say_on_its_way(tab: BrowserTab, arrives: Str, expires: Str) {
  tab.click("It's on its way")
  tab.type("Arrives on", arrives)
  tab.type("Valid through", expires)
  tab.click("Save")
}

test "a new passport on its way doesn't take the place of the one in her hand" {
  tab = holding(passport: "2027-03-10", visa: "2027-03-07")
  expect headline(tab) == "Monday, April 5, 2027" and tab.has_text(css(".errands"), "new passport")
  tab.click("Change passport")
  say_on_its_way(tab, "2027-03-15", "2037-03-01")
  answer_all(tab, [])
  expect headline(tab) == "Monday, March 29, 2027"
  expect not tab.has_text(css(".errands"), "new passport")
}

test "saying that an extension is late keeps the visa in her hand" {
  tab = holding(passport: "2031-03-01", visa: "2027-03-18")
  mark_done(tab, "Extend the entry visa", "2027-02-25")
  tab.click("Change: Extend the entry visa, 2027-02-25")
  expect tab.is_visible(
    "Your answer will replace what you marked as done: Extend the entry visa on Thu, Feb 25."
  )
  say_on_its_way(tab, "2027-03-29", "2027-04-27")
  answer_all(tab, [])
  expect headline(tab) == "Monday, March 29, 2027" and tab.count(css(".visit")) == 0
}

// The days, counted from today, on which the planner now takes her to have a visa.
fn days_with_a_visa(tab: BrowserTab) -> List<Int> {
  told = json.decode<Answers>(tab.stored(:local, "answers") else panic("she has begun"))
  situation = told.situation(all_ways, in_days(0).day_number())
  List
    .filled_by(100, day => day)
    .filter(day => situation.will_have([], :visa, situation.start + day))
}

type Source = typed | typed_as_on_its_way | errand

// Someone whose visa has arrived, and is valid for `days_left` more days.
fn with_a_visa(source: Source, days_left: Int) -> Answers {
  expires = in_days(days_left)
  var told = Answers { first_day: in_days(0) }
  match source {
    :typed => told.replies.push(Reply { paper: :visa, dates: Dates { expires } })
    :typed_as_on_its_way => told.replies.push(Reply {
      paper: :visa,
      dates: Dates { arrives: in_days(days_left - 29), expires },
    })

    // An extension takes 5 days, and lasts for 30.
    :errand => told.visits.push(Visit { way_id: "visa-extension", date: in_days(days_left - 34) })
  }

  told
}

fn change_visa(tab: BrowserTab) {
  tab.click(css("[aria-label='Change entry visa'], [aria-label^='Change: Extend']"))
}

test "however the page came to count on a copy, one on its way adds just its own days" {
  set_time_limit(120s)
  days_left = each(-1, 0, 9, 29)
  (first, last) = each((1, 1), (5, 20), (10, 40), (11, 40))
  tab = come_back(with_a_visa(each(Source.all), days_left))
  change_visa(tab)
  say_on_its_way(tab, "{in_days(first)}", "{in_days(last)}")
  expect days_with_a_visa(tab)
    == List.filled_by(100, day => day).filter(day => day <= days_left or first <= day <= last)
}
