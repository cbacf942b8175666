// New hires whose folders a visitor can open without answering any questions.
import ./advice { advice_for }
import ./answers { Answers, Date, Dates, Reply }
import ./papers { Paper }
import ./rondavia { all_ways }

pub table Example | person: Str | story: Str                       | emblem: Paper {
  just_landed     | "Amara"     | "Just landed, with a passport, a visa and a contract." | :passport
  with_a_cousin   | "Inês"      | "Staying with a cousin, and brought her driving license." | :host_letter
  short_visa      | "Yuna"      | "Her visa runs out in six days." | :visa
  no_way_in       | "Dalia"     | "Her employer gives no guarantees, and the guesthouse is full." | :lease
}

// The days left on each paper that she holds. They're ignored for one that can't expire.
fn Example.days_left(self, paper: Paper) -> Int? {
  match (self, paper) {
    (_, :passport | :contract) => 1500
    (:short_visa, :visa) => 6
    (_, :visa) => 90
    (:with_a_cousin, :host_letter) => 30
    (:with_a_cousin, :driving_license) => 700
    else => none
  }
}

// Goes through the questions as she would, so the folder has only the answers that were needed.
pub fn Example.answers(self, today: Date) -> Answers {
  var told = Answers { first_day: today }
  if self == :no_way_in { told.ruled_out = ["guarantee", "lodging-slip"] }
  while advice_for(told, all_ways, today.day_number()) is :ask(question) {
    paper = question.paper
    dates = @days_left(paper)
      .map(days => Dates { expires: if paper.can_expire { later(today, days) } else { none } })
    told.record(Reply { paper, dates }, all_ways)
  }

  told
}

fn later(date: Date, days: Int) -> Date? { Date.of(try date.plus_days(days)) }
