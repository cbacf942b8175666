// A paper that was due, and hasn't come.
import json
import test_tabs { BrowserTab, css, open_tab, wait }
import ../rules/answers { Answers, Dates, Reply, Visit }
import ../rules/papers { Paper }
import ../rules/rondavia { all_ways }
import ../visitor {
  answer_all, begin, come_back, example, headline, in_days, mark_done, newcomer, renewing,
  save_arrival, say_on_its_way,
}

with test_tabs

const too_early =
  "The day that it arrives must be after today. A paper that has come counts as in your hand."

// An open page would look at the clock every minute, which makes a long wait slow.
fn reopen_after(closed: BrowserTab, days: Int) -> BrowserTab {
  closed.close()
  wait(24h * days)
  tab = open_tab("/")
  answer_all(tab, [])
  tab
}

// It's Thursday, March 4, and Amara's guarantee was due yesterday.
fn late_guarantee() -> BrowserTab {
  tab = example("Amara")
  for task in ["Have photos taken", "Ask for an employer's guarantee", "Have a medical exam"] {
    mark_done(tab, task, "2027-03-01")
  }

  wait(72h)
  tab.click("Change: Ask for an employer's guarantee, 2027-03-01")
  tab.click("That one hasn't come yet")
  tab
}

test "a guarantee that hasn't come can't be saved until she gives a day after today" {
  tab = late_guarantee()
  expect tab.value("Arrives on") == "" and tab.value("Valid through") == "2027-03-23"
  expect tab.is_disabled("Save") and not tab.is_visible(too_early)
  for day in ["2027-03-03", "2027-03-04"] {
    tab.type("Arrives on", day)
    expect tab.is_disabled("Save") and tab.texts(css("dialog [role=alert]")) == [too_early]
  }

  tab.click("Cancel")
  expect tab.is_visible("Undo: Ask for an employer's guarantee, 2027-03-01")
}

test "she rents a home once the late guarantee has come" {
  (arrives, rents_on, date) =
    each((8, "Tue, Mar 9", "Monday, April 5, 2027"), (5, "Fri, Mar 5", "Monday, March 29, 2027"))
  tab = late_guarantee()
  save_arrival(tab, "2027-03-0{arrives}")
  expect tab.is_visible("Arrives on Mar {arrives}, 2027") and headline(tab) == date
  renting = tab.texts(css(".day")).filter(day => day.contains("Rent a home"))
  expect renting.map(day => day.starts_with(rents_on)) == [true]
}

test "an overdue tax number counts as in hand, until she gives it a day after today" {
  set_time_limit(120s)
  tab = newcomer()
  tab.click("Change tax number")
  say_on_its_way(tab, "2027-03-03")
  wait(168h)
  answer_all(tab, [])
  expect headline(tab) == "Tuesday, March 30, 2027"
  expect tab.texts(css("[aria-label='Change tax number'] small")) == ["Doesn't expire"]

  tab.click("Change tax number")
  tab.click("It's on its way")
  expect tab.value("Arrives on") == ""
  tab.type("Arrives on", "2027-03-08")
  expect tab.is_disabled("Save") and tab.is_visible(too_early)
  save_arrival(tab, "2027-03-22")
  answer_all(tab, [])
  expect headline(tab) == "Monday, April 5, 2027"
}

test "a second passport can be called late once it's due, and she keeps the first" {
  before = renewing("2027-05-30", "2027-03-20", arrives: "2027-03-15")
  before.click("Change passport")
  expect not before.is_visible("That one hasn't come yet")
  tab = reopen_after(before, days: 15)
  tab.click("Change passport")
  expect tab.has_text(css("dialog"), "One was due on Mar 15, 2027, so it counts as in your hand.")
  tab.click("That one hasn't come yet")
  expect ["In your hand: Valid through", "Arrives on", "Valid through"].map(
    field => tab.value(field)
  ) == ["2027-03-20", "", "2037-03-01"]
  save_arrival(tab, "2027-03-25")
  expect tab.texts(css("[aria-label='Change passport'] small"))
    == ["Valid through Mar 20, 2027", "New one: Arrives on Mar 25, 2027"]
}

test "a visa that she said was in hand can be called late through its last day, and not after" {
  day = each(1, 7, 8)
  tab = reopen_after(example("Yuna"), days: day - 1)
  tab.click("Change entry visa")
  expect tab.has_text(css("dialog"), "You said that you have one in hand.") == (day <= 7)
  expect tab.is_visible("That one hasn't come yet") == (day <= 7)
  tab.click("It's on its way")
  expect tab.value("In your hand: Valid through") == "2027-03-07" and tab.value("Arrives on") == ""
}

// The page only looks at the clock once a minute, and it's reloaded half way through one.
test "a form that's open at midnight doesn't take the day that has just begun" {
  tab = begin()
  wait(30s)
  tab.reload()
  tab.click("It's on its way")
  tab.type("Arrives on", "2027-03-02")
  tab.click("A month")
  wait(15h - 20s)
  tab.click("Save")
  expect tab.is_visible(too_early) and tab.count(css(".held")) == 0
}

// Days from today.
type Near = Int where -2 <= it <= 2

// What the page has been told of a paper so far.
type Past = nothing | in_hand | due(Near) | in_hand_and_due(Near) | errand_due(Near)

// The buttons that lead to "Arrives on".
type Route = on_its_way | hasnt_come | second_copy

fn with_a_past(paper: Paper, past: Past) -> Answers {
  var told = Answers { first_day: in_days(0) }
  held = Dates { expires: if paper.can_expire { in_days(9) } else { none } }
  match past {
    :nothing => {}
    :in_hand => told.replies.push(Reply { paper, dates: held })
    :due(days) =>
      told.replies.push(Reply { paper, dates: Dates { ..held, arrives: in_days(days) } })
    :in_hand_and_due(days) => told.replies.push(Reply {
      paper,
      dates: held,
      renewal: if paper.can_expire {
        Dates { arrives: in_days(days), expires: in_days(30) }
      } else {
        none
      },
    })
    :errand_due(days) => if all_ways.first_where(way => way.gives == paper) is some(way) {
      told.visits.push(Visit { way_id: way.id, date: in_days(min(0, days - way.wait)) })
    }
  }

  told
}

// She uses the folder if it has the paper, and otherwise waits to be asked. Returns where the
// choices are.
fn open_choices(tab: BrowserTab, paper: Paper) -> Text {
  change = css("[aria-label=\"Change {paper.noun()}\"], [aria-label^='Change: ']")
  while tab.count(change) == 0 {
    if headline(tab) == "Do you have {paper.with_article()}?" { return ".question" }
    tab.click("No")
  }

  tab.click(change)
  "dialog"
}

test "however she comes to say that a copy is on its way, it's saved just if it's due after today" (
  paper: Paper,
  past: Past,
  route: Route,
  typed: Near?,
) {
  set_time_limit(120s)
  if paper == :file { return }
  tab = come_back(with_a_past(paper, past))
  place = open_choices(tab, paper)
  if route == :hasnt_come and tab.is_visible("That one hasn't come yet") {
    tab.click("That one hasn't come yet")
  } else if route == :second_copy and paper.can_expire {
    tab.click(css("{place} [aria-label=Yes]"))
    if tab.is_visible("I also have one on its way") { tab.click("I also have one on its way") }
    tab.click("In your hand: A week")
  } else {
    tab.click(css("{place} button", text: "It's on its way"))
  }

  offered = tab.value("Arrives on")
  expect offered == "" or offered > "{in_days(0)}"
  if typed is some(days) { tab.type("Arrives on", "{in_days(days)}") }
  if paper.can_expire { tab.click("A month") }
  arrives = tab.value("Arrives on")
  expect tab.is_enabled("Save") == (arrives > "{in_days(0)}")
  expect tab.is_visible(too_early) == (arrives != "" and arrives <= "{in_days(0)}")

  before = tab.stored(:local, "answers")
  tab.press_in("Arrives on", "enter")
  after = tab.stored(:local, "answers") else panic("she has begun")
  if arrives <= "{in_days(0)}" {
    expect after == before
    return
  }

  // All that the planner counts on today is a copy that she left in her hand.
  told = json.decode<Answers>(after)
  copies = told.reply_about(paper)?.copies() else []
  expect copies.filter_map(it => "{try it.arrives}") == [arrives]
  today = in_days(0).day_number()
  expect told.situation(all_ways, today).will_have([], paper, today) == (copies.size == 2)
}

test "a copy that she said was in hand is given no day on which it was due" {
  tab = example("Amara")
  for target in [
    "Change entry visa",
    "That one hasn't come yet",
    "I also have one in hand",
    "Remove the one on its way",
  ] {
    tab.click(target)
  }

  expect tab.is_visible("Valid through") and not tab.has_text(css("dialog"), "due on")
}

test "whichever buttons she presses, the form names no day but the one that a copy was due" (
  past: Past,
  presses: [u8; 4],
) {
  set_time_limit(120s)
  due = match past {
    :due(days) | :in_hand_and_due(days) | :errand_due(days) =>
      ["Feb 27", "Feb 28", "Mar 1", "Mar 2", "Mar 3"][days + 2]
    :nothing | :in_hand => "no day"
  }

  tab = come_back(with_a_past(:passport, past))
  place = open_choices(tab, :passport)
  tab.click(css("{place} button", text: "It's on its way"))
  for press in presses {
    buttons = [
      "That one hasn't come yet", "I also have one in hand", "I also have one on its way",
      "Remove the one on its way", "Remove the one in your hand",
    ].filter(label => tab.is_visible(label))
    tab.click(buttons[press % buttons.size])
    for line in tab.texts(css("{place} p")).filter(line => line.contains("due on")) {
      expect line.contains("due on {due}, 2027")
    }
  }
}
