import test_tabs { BrowserTab, css, open_tab, role, wait }
import time
import ../rules/advice { advice_for }
import ../rules/answers { Answers, Dates, Reply, Visit }
import ../rules/papers { Paper }
import ../rules/examples { Example }
import ../rules/rondavia { all_ways }
import ../visitor {
  add_trip, add_workday, answer_all, begin, come_back, example, headline, in_days, mark_done,
  newcomer, number_of,
}

with test_tabs

fn open_dialog(tab: BrowserTab, task: Str) {
  tab.click("I've done this: errand {number_of(tab, task)}")
}

test "an errand that's done leaves the plan, and its paper is awaited" {
  tab = newcomer()
  open_dialog(tab, "Ask for an employer's guarantee")
  tab.click("Mark as done")
  expect tab.count(css(".step")) == 9 and headline(tab) == "Monday, March 29, 2027"
  expect tab.texts(css(".visit small"))
    == ["Employer's guarantee, ready on Wed, Mar 3 and valid through Mar 23, 2027"]
  expect not tab.is_visible("Change employer's guarantee")

  // The lease can't have been signed yet, so only the photos and the exam can be marked.
  expect tab.count(css("[aria-label*='done this']")) == 2

  tab.click("Undo: Ask for an employer's guarantee, 2027-03-01")
  expect tab.count(css(".step")) == 10 and tab.is_visible("Change employer's guarantee")
}

// Asked for on Thursday the 4th, the guarantee is too late for the Migration Bureau on the 11th.
test "coming back later, she gets her date back by saying when she went" {
  tab = newcomer()
  wait(72h)
  expect headline(tab) != "Monday, March 29, 2027"
  open_dialog(tab, "Ask for an employer's guarantee")
  tab.type("When did you go?", "2027-03-01")
  tab.click("Mark as done")
  expect headline(tab) == "Monday, March 29, 2027"
}

test "she can't have gone in the future, or when the office was shut" {
  tab = newcomer()
  open_dialog(tab, "Have a medical exam")
  tab.type("When did you go?", "2027-03-04")
  expect tab.is_visible("That day hasn't come yet.") and tab.is_disabled("Mark as done")
  tab.type("When did you go?", "2027-02-28")
  expect tab.is_visible("It's only open Mon and Thu.") and tab.is_disabled("Mark as done")
}

test "nothing can be marked as done before her first day" {
  tab = begin(first_day: "2027-03-02")
  answer_all(tab, [("a passport", "2031-01-01"), ("an entry visa", "2027-05-30")])
  expect tab.is_visible("Your errands") and tab.count(css("[aria-label*='done this']")) == 0
  expect not tab.is_visible("I've done another errand")
  wait(24h)
  expect tab.is_visible("I've done another errand")
}

test "the day that's offered is the last one on which the office was open" {
  tab = newcomer()
  wait(24h)
  open_dialog(tab, "Have a medical exam")
  expect tab.value("When did you go?") == "2027-03-01"
}

// The Migration Bureau saw her visa on Tuesday, its last day.
test "an errand can be marked as done after a paper that it took has run out" {
  tab = newcomer(visa_expires: "2027-03-02")
  open_dialog(tab, "Ask for an employer's guarantee")
  tab.click("Mark as done")
  wait(48h)
  expect headline(tab) == "Your papers are waiting for each other."
  expect tab.is_visible("If you've run an errand that isn't in your folder, mark it there first.")
  tab.click("I've done another errand")
  tab.click(role(:menuitem, "Extend the entry visa"))
  expect tab.value("When did you go?") == "2027-03-02"
  tab.click("Mark as done")
  expect headline(tab) == "Monday, March 29, 2027"
}

test "whenever she comes back, she can mark all that she did, and keeps her date" {
  set_time_limit(120s)
  first_day = in_days(-each(1, 2, 3, 5, 8, 13, 21))
  told = each(Example.just_landed, :with_a_cousin, :short_visa).answers(first_day)
  :go(plan) = advice_for(told, all_ways, first_day.day_number()) else panic("she has a plan")
  today = in_days(0).day_number()
  if plan.finish < today { return }

  tab = come_back(told)
  answer_all(tab, [])
  for errand in plan.errands.filter(errand => errand.day < today) {
    mark_done(tab, errand.way.task, "{date_of(errand.day)}")
    expect warnings(tab) == []
    answer_all(tab, [])
  }

  expect headline(tab).ends_with(", March {plan.finish - today + 1}, 2027")
}

fn warnings(tab: BrowserTab) -> List<Text> { tab.texts(css("[role=alert] li")) }

test "an errand that she lacked the papers for earns no date until she has been warned" {
  tab = example("Amara")
  before = tab.stored(:local, "answers")
  mark_done(tab, "Apply for a residence card", "2027-02-25")
  expect headline(tab) == "Monday, March 29, 2027"
  expect warnings(tab) == [
    "Likeness: you didn't have a photo strip.",
    "Health: you didn't have a medical certificate.",
    "Address: you didn't have a lease or an address certificate.",
  ]
  tab.click("Cancel")
  expect tab.stored(:local, "answers") == before and headline(tab) == "Monday, March 29, 2027"

  mark_done(tab, "Apply for a residence card", "2027-02-25")
  tab.click("Mark it anyway")
  answer_all(tab, [])
  expect headline(tab) == "Monday, March 22, 2027"
}

test "a paper from another errand counts from its arrival, and a better day ends the warning" {
  tab = example("Amara")
  mark_done(tab, "Ask for an employer's guarantee", "2027-02-24")
  expect tab.count(css("dialog")) == 0
  answer_all(tab, [])
  mark_done(tab, "Rent a home on a guarantee", "2027-02-25")
  expect warnings(tab) == ["Sponsor: you didn't have an employer's guarantee."]
  tab.type("When did you go?", "2027-02-26")
  expect warnings(tab) == [] and not tab.is_visible("Mark it anyway")
  tab.click("Mark as done")
  answer_all(tab, [])
  expect headline(tab) == "Monday, March 22, 2027"
}

test "one paper isn't taken for two proofs, but one that she hasn't spoken of counts as held" {
  has_denied_a_license = each(true, false)
  dates = Dates { expires: in_days(305) }
  denied: List<Paper> = [:passport, :birth_certificate, :translation, :tax_number]
  tab = come_back(Answers {
    first_day: in_days(0),
    replies: [
      Reply { paper: :residence_card, dates },
      Reply { paper: :lease, dates },
      Reply { paper: :contract, dates: Dates {} },
    ] + denied.map(paper => Reply { paper }),
  })

  if has_denied_a_license {
    tab.click("Change driving license")
    tab.click("No")
  }

  mark_done(tab, "Open a bank account", "2027-02-26")
  if has_denied_a_license {
    expect warnings(tab)
      == ["Identity and Second identity: each takes a separate paper, and you had too few."]
  }

  expect tab.count(css(".visit")) == if has_denied_a_license { 0 } else { 1 }
}

test "an errand that she said she can't do gets a warning too" {
  tab = example("Dalia")
  mark_done(tab, "Check in at the guesthouse", "2027-03-01")
  expect warnings(tab) == ["You said that you can't do this errand."]
  expect tab.is_visible("No date can be promised")
}

fn open_from_folder(tab: BrowserTab, task: Str) {
  tab.click("I've done another errand")
  tab.click(role(:menuitem, task))
}

test "a double click doesn't get past the warning, or close it" {
  tab = example("Amara")
  tab.resize(each(1280, 340), each(800, 500))
  open_from_folder(tab, "Apply for a residence card")
  tab.double_click("Mark as done")
  expect warnings(tab).size == 3 and tab.count(css(".visit")) == 0
  expect not tab.overflows_horizontally(css("dialog"))
}

test "a second Enter doesn't get past the warning, and another day gets one of its own" {
  tab = example("Amara")
  open_from_folder(tab, "Apply for a residence card")
  tab.press_in(each("When did you go?", "Mark as done"), "enter")
  tab.press("enter")
  tab.press_in("When did you go?", "enter")
  expect warnings(tab).size == 3 and tab.count(css(".visit")) == 0
  tab.type("When did you go?", "2027-02-23")
  expect not tab.is_visible("Mark it anyway")
  tab.click("Mark as done")
  expect warnings(tab).size == 3 and tab.count(css(".visit")) == 0
}

test "an errand is judged by what she has answered in another tab since she opened it" {
  first = example("Amara")
  open_from_folder(first, "Have a medical exam")
  second = open_tab("/")
  second.click("Change passport")
  second.click("No")
  first.click("Mark as done")
  expect warnings(first) == ["Identity: you didn't have a passport or a residence card."]
}

test "a warning follows what she answers in another tab while it's shown" {
  first = example("Amara")
  mark_done(first, "Apply for a residence card", "2027-02-25")
  expect warnings(first).size == 3
  second = open_tab("/")
  second.click("Change photo strip")
  second.click("Yes")
  second.click("A month")
  second.click("Save")
  expect warnings(first) == [
    "Health: you didn't have a medical certificate.",
    "Address: you didn't have a lease or an address certificate.",
  ]
}

test "an errand that she has marked in spite of a warning gets no second one, and is kept once" {
  tab = example("Dalia")
  mark_done(tab, "Check in at the guesthouse", "2027-03-01")
  tab.click("Mark it anyway")
  answer_all(tab, [])
  mark_done(tab, "Check in at the guesthouse", "2027-03-01")
  expect tab.count(css("dialog")) == 0 and tab.count(css(".visit")) == 1
}

test "an errand is marked for now even if the browser has no room to save it" {
  tab = example("Amara")
  tab.set_storage_full(true)
  mark_done(tab, "Have photos taken", "2027-03-01")
  expect tab.count(css("dialog")) == 0 and tab.count(css(".visit")) == 1
}

test "an errand can't be marked on a holiday, unless it's at the guesthouse" {
  tab = example("Amara")
  open_from_folder(tab, "Have photos taken")
  tab.type("When did you go?", "2027-01-01")
  expect tab.is_visible("It's shut on January 1, which is a holiday.")
  expect tab.is_disabled("Mark as done")
  tab.press_in("When did you go?", "enter")
  tab.click("Cancel")
  expect tab.count(css(".visit")) == 0
  mark_done(tab, "Check in at the guesthouse", "2026-12-26")
  expect tab.count(css(".visit")) == 1
}

// Payroll opens on Fridays, and both December 25 and January 1 were Fridays.
test "the day that's offered goes back past the holidays" {
  payroll = all_ways.first_where(way => way.id == "payslip") else panic("it's in the rule book")
  january_7 = in_days(-53).day_number()
  expect last_open_day(payroll.office, january_7) == time.Date.of(2026, 12, 18)
}

test "an errand that was marked on a holiday, before there were any, still counts" {
  var told = Example.just_landed.answers(in_days(0))
  told.visits = [Visit { way_id: "photos", date: in_days(-59) }]
  tab = come_back(told)
  expect tab.is_visible("Undo: Have photos taken, 2027-01-01")
  expect tab.count(css(".step")) == 9 and not tab.has_text(css(".errands"), "Have photos taken")
}

fn amara_with_days_off() -> BrowserTab {
  tab = example("Amara")
  add_trip(tab, "02-24", "02-25")
  add_workday(tab, "Friday")
  tab
}

test "an errand on a day off gets a warning that names the entry, and can be marked anyway" {
  tab = amara_with_days_off()
  mark_done(tab, "Have photos taken", "2027-02-25")
  expect warnings(tab) == ["Trip from Feb 24 to Feb 25, 2027: you were away."]
  tab.type("When did you go?", "2027-02-26")
  tab.click("Mark as done")
  expect warnings(tab) == ["Work on Fridays: you could only go to the onboarding desk."]
  expect tab.count(css(".visit")) == 0
  tab.click("Mark it anyway")
  expect tab.count(css(".visit")) == 1 and not tab.has_text(css(".errands"), "Have photos taken")
}

test "an errand at the desk on a workday gets no warning, and nor does the guesthouse on a holiday" {
  tab = amara_with_days_off()
  mark_done(tab, "Ask for an employer's guarantee", "2027-02-26")
  answer_all(tab, [])
  mark_done(tab, "Check in at the guesthouse", "2026-12-26")
  expect tab.count(css("dialog")) == 0 and tab.count(css(".visit")) == 2
}

test "a warning names every entry that was in the way" {
  tab = amara_with_days_off()
  add_trip(tab, "02-25", "02-27")
  mark_done(tab, "Have photos taken", "2027-02-26")
  expect tab.texts(css("[role=alert] li b"))
    == ["Work on Fridays", "Trip from Feb 25 to Feb 27, 2027"]
}

test "an errand that's marked still counts when she adds a trip on its day" {
  tab = example("Amara")
  mark_done(tab, "Have photos taken", "2027-02-25")
  add_trip(tab, "02-24", "02-25")
  expect tab.count(css(".step")) == 9 and not tab.has_text(css(".errands"), "Have photos taken")
}
