// A paper that was due, and hasn't come.
import json
import test_tabs { BrowserTab, css, open_tab, wait }
import ../rules/answers { Answers }
import ../rules/papers { Paper }
import ../rules/rondavia { all_ways }
import ../visitor {
  answer_all, begin, come_back, dates_in_form, example, headline, in_days, mark_done, newcomer,
  passports, renewing, save_arrival, say_on_its_way,
}
import ./pasts {
  Past, days_with_a_visa, open_choices, pasts_with_one_copy, with_a_past, with_an_extension,
}

with test_tabs

const too_early =
  "The day that it arrives must be after today. A paper that has come counts as in your hand."

// An open page would look at the clock every minute, which makes a long wait slow.
fn reopen_after(closed: BrowserTab, days: Int) -> BrowserTab {
  closed.close()
  wait(24h * days)
  tab = open_tab("/")
  answer_all(tab, [])
  tab
}

// It's Thursday, March 4, and Amara's guarantee was due yesterday.
fn late_guarantee() -> BrowserTab {
  tab = example("Amara")
  for task in ["Have photos taken", "Ask for an employer's guarantee", "Have a medical exam"] {
    mark_done(tab, task, "2027-03-01")
  }

  wait(72h)
  tab.click("Change: Ask for an employer's guarantee, 2027-03-01")
  tab.click("That one hasn't come yet")
  tab
}

test "a guarantee that hasn't come can't be saved until she gives a day after today" {
  tab = late_guarantee()
  expect tab.value("Arrives on") == "" and tab.value("Valid through") == "2027-03-23"
  expect tab.is_disabled("Save") and not tab.is_visible(too_early)
  for day in ["2027-03-03", "2027-03-04"] {
    tab.type("Arrives on", day)
    expect tab.is_disabled("Save") and tab.texts(css("dialog [role=alert]")) == [too_early]
  }

  tab.click("Cancel")
  expect tab.is_visible("Undo: Ask for an employer's guarantee, 2027-03-01")
}

test "she rents a home once the late guarantee has come" {
  (arrives, rents_on, date) =
    each((8, "Tue, Mar 9", "Monday, April 5, 2027"), (5, "Fri, Mar 5", "Monday, March 29, 2027"))
  tab = late_guarantee()
  save_arrival(tab, "2027-03-0{arrives}")
  expect tab.is_visible("Arrives on Mar {arrives}, 2027") and headline(tab) == date
  renting = tab.texts(css(".day")).filter(day => day.contains("Rent a home"))
  expect renting.map(day => day.starts_with(rents_on)) == [true]
}

test "an overdue tax number counts as in hand, until she gives it a day after today" {
  set_time_limit(120s)
  tab = newcomer()
  tab.click("Change tax number")
  say_on_its_way(tab, "2027-03-03")
  wait(168h)
  answer_all(tab, [])
  expect headline(tab) == "Tuesday, March 30, 2027"
  expect tab.texts(css("[aria-label='Change tax number'] small")) == ["Doesn't expire"]

  tab.click("Change tax number")
  tab.click("It's on its way")
  expect tab.value("Arrives on") == ""
  tab.type("Arrives on", "2027-03-08")
  expect tab.is_disabled("Save") and tab.is_visible(too_early)
  save_arrival(tab, "2027-03-22")
  answer_all(tab, [])
  expect headline(tab) == "Monday, April 5, 2027"
}

test "a second passport can be called late once it's due, and she keeps the first" {
  before = renewing("2027-05-30", "2027-03-20", arrives: "2027-03-15")
  before.click("Change passport")
  expect not before.is_visible("That one hasn't come yet")
  tab = reopen_after(before, days: 15)
  tab.click("Change passport")
  expect tab.has_text(css("dialog"), "One was due on Mar 15, 2027, so it counts as in your hand.")
  tab.click("That one hasn't come yet")
  expect dates_in_form(tab) == ["2027-03-20", "", "2037-03-01"]
  save_arrival(tab, "2027-03-25")
  expect passports(tab) == ["Valid through Mar 20, 2027", "New one: Arrives on Mar 25, 2027"]
}

test "a visa that she said was in hand can be called late through its last day, and not after" {
  day = each(1, 7, 8)
  tab = reopen_after(example("Yuna"), days: day - 1)
  tab.click("Change entry visa")
  expect tab.has_text(css("dialog"), "You said that you have one in hand.") == (day <= 7)
  expect tab.is_visible("That one hasn't come yet") == (day <= 7)
  tab.click("It's on its way")
  expect tab.value("In your hand: Valid through") == "2027-03-07" and tab.value("Arrives on") == ""
}

// The page only looks at the clock once a minute, and it's reloaded half way through one.
test "a form that's open at midnight doesn't take the day that has just begun" {
  tab = begin()
  wait(30s)
  tab.reload()
  tab.click("It's on its way")
  tab.type("Arrives on", "2027-03-02")
  tab.click("A month")
  wait(15h - 20s)
  tab.click("Save")
  expect tab.is_visible(too_early) and tab.count(css(".held")) == 0
}

test "saying that an extension is late keeps the visa in her hand" {
  tab = newcomer(visa_expires: "2027-03-18")
  mark_done(tab, "Extend the entry visa", "2027-02-25")
  expect tab.count(css("dialog")) == 0
  tab.click("Change: Extend the entry visa, 2027-02-25")
  expect tab.is_visible(
    "Your answer will replace what you marked as done: Extend the entry visa on Thu, Feb 25."
  )
  say_on_its_way(tab, "2027-03-29", "2027-04-27")
  answer_all(tab, [])
  expect headline(tab) == "Monday, March 29, 2027" and tab.count(css(".visit")) == 0
}

test "an extension that's overdue isn't kept as the visa in her hand" {
  tab = newcomer(visa_expires: "2027-03-18")
  mark_done(tab, "Extend the entry visa", "2027-02-25")
  wait(48h)
  tab.click("Change: Extend the entry visa, 2027-02-25")
  tab.click("It's on its way")
  expect tab.has_text(css("dialog"), "One was due on Mar 2, 2027, so it counts as in your hand.")
  expect tab.value("In your hand: Valid through") == "2027-03-31"
  tab.click("That one hasn't come yet")
  save_arrival(tab, "2027-03-29")
  expect days_with_a_visa(tab) == List.filled_by(18, day => day) + [28, 29, 30]
}

// The extension was due on March 7, in time for the Migration Bureau on the 9th. With the late one
// alone, she can only go on Tuesday the 16th, and the residence card takes 14 days.
test "a visa that she says is late isn't counted on because its extension was marked as done" {
  tab = newcomer(visa_expires: "2027-03-07")
  wait(24h)
  mark_done(tab, "Ask for an employer's guarantee", "2027-03-01")
  mark_done(tab, "Extend the entry visa", "2027-03-02")
  expect headline(tab) == "Monday, March 29, 2027"
  tab.click("Change entry visa")
  say_on_its_way(tab, "2027-03-15", "2027-04-13")

  // She still has the old visa, so she can ask for another extension today.
  expect tab.is_visible("New one: Arrives on Mar 15, 2027") and tab.count(css(".visit")) == 1
  expect headline(tab) == "Monday, March 29, 2027" and tab.has_text(css(".errands"), "Extend the")
  tab.click("Change entry visa")
  tab.click("It's on its way")
  tab.click("Remove the one in your hand")
  tab.click("Save")
  expect tab.is_visible("Arrives on Mar 15, 2027") and headline(tab) == "Tuesday, March 30, 2027"
}

test "she can say that a paper is late, after she has marked its errand as done" {
  tab = newcomer()
  mark_done(tab, "Ask for an employer's guarantee", "2027-03-01")
  tab.click("Change: Ask for an employer's guarantee, 2027-03-01")
  expect tab.is_visible(
    "Your answer will replace what you marked as done: Ask for an employer's guarantee on Mon, Mar 1."
  )
  say_on_its_way(tab, "2027-03-05", "2027-04-04")
  expect tab.count(css(".visit")) == 0
  expect tab.texts(css(".way-out"))[0].starts_with("Rent a home on a guarantee on Fri, Mar 5.")
}

test "however the page came to count on her only copy, she types just one date to say it's late" {
  days_left = each(20, 29)
  tab = come_back(with_an_extension(each(pasts_with_one_copy), days_left))
  _ = open_choices(tab, :visa)
  expect tab.is_focused(css("dialog [aria-label=Yes]"))
  tab.click("That one hasn't come yet")
  save_arrival(tab, "2027-03-06")
  expect days_with_a_visa(tab) == List.filled_by(days_left - 4, day => day + 5)
}

// Days from today.
type Near = Int where -2 <= it <= 2

// The buttons that lead to "Arrives on".
type Route = on_its_way | hasnt_come | second_copy

test "however she comes to say that a copy is on its way, it's saved just if it's due after today" (
  paper: Paper,
  past: Past,
  due: Near,
  route: Route,
  typed: Near?,
) {
  set_time_limit(120s)
  if paper == :file { return }
  tab = come_back(with_a_past(paper, past, due))
  place = open_choices(tab, paper)
  if route == :hasnt_come and tab.is_visible("That one hasn't come yet") {
    tab.click("That one hasn't come yet")
  } else if route == :second_copy and paper.can_expire {
    tab.click(css("{place} [aria-label=Yes]"))
    if tab.is_visible("I also have one on its way") { tab.click("I also have one on its way") }
    tab.click("In your hand: A week")
  } else {
    tab.click(css("{place} button", text: "It's on its way"))
  }

  offered = tab.value("Arrives on")
  expect offered == "" or offered > "{in_days(0)}"
  if typed is some(days) { tab.type("Arrives on", "{in_days(days)}") }
  if paper.can_expire { tab.click("A month") }
  arrives = tab.value("Arrives on")
  expect tab.is_enabled("Save") == (arrives > "{in_days(0)}")
  expect tab.is_visible(too_early) == (arrives != "" and arrives <= "{in_days(0)}")

  before = tab.stored(:local, "answers")
  tab.press_in("Arrives on", "enter")
  after = tab.stored(:local, "answers") else panic("she has begun")
  if arrives <= "{in_days(0)}" {
    expect after == before
    return
  }

  // All that the planner counts on today is a copy that she left in her hand.
  told = json.decode<Answers>(after)
  copies = told.reply_about(paper)?.copies() else []
  expect copies.filter_map(it => "{try it.arrives}") == [arrives]
  today = in_days(0).day_number()
  expect told.situation(all_ways, today).will_have([], paper, today) == (copies.size == 2)
}

test "a copy that she said was in hand is given no day on which it was due" {
  tab = example("Amara")
  for target in [
    "Change entry visa",
    "That one hasn't come yet",
    "I also have one in hand",
    "Remove the one on its way",
  ] {
    tab.click(target)
  }

  expect tab.is_visible("Valid through") and not tab.has_text(css("dialog"), "due on")
}

test "whichever buttons she presses, the form names no day but the one that a copy was due" (
  past: Past,
  due: Near,
  presses: [u8; 4],
) {
  set_time_limit(120s)
  due_on = match past {
    :due | :in_hand_and_due | :errand_due =>
      ["Feb 27", "Feb 28", "Mar 1", "Mar 2", "Mar 3"][due + 2]
    :nothing | :in_hand => "no day"
  }

  tab = come_back(with_a_past(:passport, past, due))
  place = open_choices(tab, :passport)
  tab.click(css("{place} button", text: "It's on its way"))
  for press in presses {
    buttons = [
      "That one hasn't come yet", "I also have one in hand", "I also have one on its way",
      "Remove the one on its way", "Remove the one in your hand",
    ].filter(label => tab.is_visible(label))
    tab.click(buttons[press % buttons.size])
    for line in tab.texts(css("{place} p")).filter(line => line.contains("due on")) {
      expect line.contains("due on {due_on}, 2027")
    }
  }
}
