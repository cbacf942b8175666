// The ways in which the page can have come to count on a paper, for the tests of changing it.
import json
import test_tabs { BrowserTab, css }
import ../rules/answers { Answers, Dates, Reply, Visit }
import ../rules/papers { Paper }
import ../rules/rondavia { all_ways }
import ../rules/ways { Way }
import ../visitor { headline, in_days }

// What the page has been told of a paper so far.
pub type Past = nothing | in_hand | due | in_hand_and_due | errand_due

// `due` and `days_left` are counted from today. An errand takes the paper's first way among `ways`.
pub fn with_a_past(
  paper: Paper,
  past: Past,
  due: Int,
  days_left: Int = 9,
  ways: [Way] = all_ways,
) -> Answers {
  var told = Answers { first_day: in_days(0) }
  held = Dates { expires: if paper.can_expire { in_days(days_left) } else { none } }
  match past {
    :nothing => {}
    :in_hand => told.replies.push(Reply { paper, dates: held })
    :due => told.replies.push(Reply { paper, dates: Dates { ..held, arrives: in_days(due) } })
    :in_hand_and_due => told.replies.push(Reply {
      paper,
      dates: held,
      renewal: if paper.can_expire {
        Dates { arrives: in_days(due), expires: in_days(30) }
      } else {
        none
      },
    })
    :errand_due => if ways.first_where(way => way.gives == paper) is some(way) {
      told.visits.push(Visit { way_id: way.id, date: in_days(min(0, due - way.wait)) })
    }
  }

  told
}

pub const pasts_with_one_copy: [Past; 3] = [:in_hand, :due, :errand_due]

// Her visa has arrived, and is valid for `days_left` more days of the 30 that an extension lasts.
pub fn with_an_extension(past: Past, days_left: Int) -> Answers {
  extension = all_ways.filter(way => way.id == "visa-extension")
  with_a_past(:visa, past, days_left - 29, days_left: days_left, ways: extension)
}

// She uses the folder if it has the paper, and otherwise waits to be asked. Returns where the
// choices are.
pub fn open_choices(tab: BrowserTab, paper: Paper) -> Text {
  change = css("[aria-label=\"Change {paper.noun()}\"], [aria-label^='Change: ']")
  while tab.count(change) == 0 {
    if headline(tab) == "Do you have {paper.with_article()}?" { return ".question" }
    tab.click("No")
  }

  tab.click(change)
  "dialog"
}

// The days, counted from today, on which the planner now takes her to have a visa.
pub fn days_with_a_visa(tab: BrowserTab) -> List<Int> {
  told = json.decode<Answers>(tab.stored(:local, "answers") else panic("she has begun"))
  situation = told.situation(all_ways, in_days(0).day_number())
  List
    .filled_by(100, day => day)
    .filter(day => situation.will_have([], :visa, situation.start + day))
}
