// All that she has told the page, in the form that's saved.
import json { Json }
import time
import ./days { Day }
import ./errands { Situation }
import ./papers { Paper }
import ./ways { Holding, Way }

// The range catches a half-typed year, and leaves room to add any waiting time.
pub type Date = time.Date where 2000 <= it.year <= 2199, "Enter a year from 2000 to 2199."

// `arrives` is none for a paper that she has already, and `expires` is its last valid day.
pub data Dates { arrives: Date? = none, expires: Date? = none }

// `dates` is none if she doesn't have the paper.
pub data Reply { key paper: Paper, dates: Dates? = none }

// An errand that she has run.
pub data Visit { way_id: Text, date: Date }

pub data Answers {
  // This is none until she has begun.
  first_day: Date? = none,
  replies: List<Reply> = [],
  // The ids of the ways that she can't or won't take.
  ruled_out: List<Text> = [],
  visits: List<Visit> = [],
}

pub Dates is Json
pub Reply is Json
pub Visit is Json
pub Answers is Json

pub fn Answers.reply_about(self, paper: Paper) -> Reply? {
  @replies.first_where(reply => reply.paper == paper)
}

// A changed reply goes to the end too, so that the last one is always the one to take back.
pub fn Answers.record(edit self, reply: Reply) {
  @replies.retain(earlier => earlier.paper != reply.paper)
  @replies.push(reply)
}

pub fn Answers.unasked(self) -> List<Paper> {
  Paper.all.filter(paper => paper != :file and @reply_about(paper) is none)
}

// A plan never has an errand in the past, even if her first day has gone by.
pub fn Answers.start(self, today: Day) -> Day {
  claim result >= today
  claim if @first_day is some(first) { result == max(today, first.day_number()) }

  first = @first_day else return today
  max(today, first.day_number())
}

pub fn Answers.situation(self, ways: [Way], today: Day) -> Situation {
  claim result.start >= today
  claim every way in result.ways { ways.has(way) and not @ruled_out.has(way.id) }
  claim every way in ways { result.ways.has(way) or @ruled_out.has(way.id) }

  start = @start(today)
  Situation {
    ways: ways.filter(way => not @ruled_out.has(way.id)),
    held: @replies.filter_map(reply => reply.holding(start))
      + @visits.filter_map(visit => visit.holding(ways)),
    start,
  }
}

fn Reply.holding(self, start: Day) -> Holding? {
  dates = try @dates
  Holding {
    paper: @paper,
    from: dates.arrives?.day_number() else start,
    until: dates.expires?.day_number(),
  }
}

// This is none if the visit was saved when the rule book had a way that it no longer has.
pub fn Visit.way(self, ways: [Way]) -> Way? { ways.first_where(way => way.id == @way_id) }

fn Visit.holding(self, ways: [Way]) -> Holding? { (try @way(ways)).issue(@date.day_number()) }
