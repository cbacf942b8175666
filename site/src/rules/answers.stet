// All that she has told the page, in the form that's saved.
import json { Json }
import time
import ./copies { KnownCopy }
import ./days { Day }
import ./days_off { DayOff, is_open_only_on_workdays }
import ./errands { Situation }
import ./papers { Paper }
import ./ways { Holding, Way }

// The range catches a half-typed year, and leaves room to add any waiting time.
pub type Date = time.Date where 2000 <= it.year <= 2199, "Enter a year from 2000 to 2199."

// `arrives` is none for a paper that she has already, and `expires` is its last valid day.
pub data Dates { arrives: Date? = none, expires: Date? = none }

// `dates` is none if she doesn't have the paper. If she has one copy in hand and another on its
// way, then `dates` are the first's, and `renewal` has the second's.
pub data Reply { key paper: Paper, dates: Dates? = none, renewal: Dates? = none }

// An errand that she has run.
pub data Visit { way_id: Text, date: Date }

pub data Answers {
  // This is none until she has begun.
  first_day: Date? = none,
  replies: List<Reply> = [],
  // The ids of the ways that she can't or won't take.
  ruled_out: List<Text> = [],
  visits: List<Visit> = [],
  days_off: List<DayOff> = [],
}

pub Dates is Json
pub Reply is Json
pub Visit is Json
pub Answers is Json

pub fn Reply.copies(self) -> List<Dates> {
  claim every dates: Dates { result.has(dates) == (@dates == dates or @renewal == dates) }

  [@dates, @renewal].filter_map(dates => dates)
}

// A copy counts as in hand from the day that it's due, so one that's on its way has to be due after
// `today`. Replies that were saved on an earlier day aren't held to this.
pub fn Reply.can_be_saved_on(self, today: Day) -> Bool {
  claim result
    == every dates in @copies() { (dates.arrives?.day_number() else (today + 1)) > today }

  // She's never taken to have the paper today, unless she says that a copy is in her hand.
  claim if result and @vouches_for(@paper, today) {
    any dates in @copies() { dates.arrives is none and dates.include(today) }
  }

  not @copies().any(dates => dates.arrives is some(due) and due.day_number() <= today)
}

pub fn Answers.reply_about(self, paper: Paper) -> Reply? {
  claim (result is none) == every reply in @replies { reply.paper != paper }
  claim if result is some(reply) { reply.paper == paper and @replies.has(reply) }

  @replies.first_where(reply => reply.paper == paper)
}

// A changed reply goes to the end too, so that the last one is always the one to take back.
pub fn Answers.record(edit self, reply: Reply, ways: [Way]) {
  // Her latest word on a paper is all that counts, so she's never sent out with one that she
  // denied.
  claim every day: Day {
    @vouch_for(ways, reply.paper, day) == reply.vouches_for(reply.paper, day)
  }

  claim self == Answers { ..old self, replies: @replies, visits: @visits }
    and @replies.last() == reply
  claim every kept: Reply {
    @replies.has(kept)
      == if kept.paper == reply.paper { kept == reply } else { (old @replies).has(kept) }
  }

  claim every visit: Visit {
    @visits.has(visit) == ((old @visits).has(visit) and visit.way(ways)?.gives != reply.paper)
  }

  @visits.retain(visit => not visit.was_for(reply.paper, ways))
  @replies.retain(earlier => earlier.paper != reply.paper)
  @replies.push(reply)
}

pub fn Answers.add_day_off(edit self, entry: DayOff) {
  claim self == Answers { ..old self, days_off: @days_off }
  claim every kept: DayOff {
    @days_off.has(kept) == (kept == entry or (old @days_off).has(kept))
  }

  if not @days_off.has(entry) { @days_off.push(entry) }
  @days_off.sort_by(it => it.order())
}

pub fn Answers.remove_day_off(edit self, entry: DayOff) {
  claim self == Answers { ..old self, days_off: @days_off }
  claim every kept: DayOff {
    @days_off.has(kept) == (kept != entry and (old @days_off).has(kept))
  }

  @days_off.retain(other => other != entry)
}

pub fn Answers.without_days_off(self) -> Answers { Answers { ..self, days_off: [] } }

pub fn Answers.unasked(self) -> List<Paper> {
  claim every paper: Paper {
    result.has(paper) == (paper != :file and every reply in @replies { reply.paper != paper })
  }

  Paper.all.filter(paper => paper != :file and @reply_about(paper) is none)
}

// A plan never has an errand in the past, even if her first day has gone by.
pub fn Answers.start(self, today: Day) -> Day {
  claim result >= today
  claim result == if @first_day is some(first) { max(today, first.day_number()) } else { today }

  first = @first_day else return today
  max(today, first.day_number())
}

spec fn Dates.include(self, day: Day) -> Bool {
  (if @arrives is some(first) { first.day_number() <= day })
    and (if @expires is some(last) { day <= last.day_number() })
}

// Whether she said that she has a copy of `paper`, with dates of its own that include `day`.
spec fn Reply.vouches_for(self, paper: Paper, day: Day) -> Bool {
  @paper == paper
    and ((@dates is some(dates) and dates.include(day))
      or (@renewal is some(renewal) and renewal.include(day)))
}

// Whether the visit was for `paper`, which by `day` has arrived and hasn't expired.
spec fn Visit.vouches_for(self, ways: [Way], paper: Paper, day: Day) -> Bool {
  way = @way(ways) else return false
  age = day - (@date.day_number() + way.wait)
  way.gives == paper and age >= 0 and (if way.lasts is some(lasts) { age < lasts })
}

// Whether, by her own account, she'll have a valid copy on `day` with no further errand.
pub spec fn Answers.vouch_for(self, ways: [Way], paper: Paper, day: Day) -> Bool {
  (any reply in @replies { reply.vouches_for(paper, day) })
    or (any visit in @visits { visit.vouches_for(ways, paper, day) })
}

pub fn Answers.situation(self, ways: [Way], today: Day) -> Situation {
  claim result.start >= today and result.start == @start(today)
  claim result.days_off == @days_off

  // From the first day on, the planner counts on just the papers that she said she'd have.
  claim every paper: Paper {
    every day: Day {
      if day >= result.start {
        (any holding in result.held { holding.covers(paper, day) }) == @vouch_for(ways, paper, day)
      }
    }
  }

  claim every way in result.ways { ways.has(way) and not @ruled_out.has(way.id) }
  claim every way in ways {
    result.ways.has(way)
      == not (@ruled_out.has(way.id) or is_open_only_on_workdays(way.office, @days_off))
  }

  start = @start(today)
  Situation {
    ways: ways.filter(way => {
      not @ruled_out.has(way.id) and not is_open_only_on_workdays(way.office, @days_off)
    }),
    held: @holdings(ways, start),
    start,
    days_off: @days_off,
  }
}

// Every copy that she has told the page of. Those that she said were in hand begin on `start`.
pub fn Answers.holdings(self, ways: [Way], start: Day) -> List<Holding> {
  claim every paper: Paper {
    every day: Day {
      if day >= start {
        (any holding in result { holding.covers(paper, day) }) == @vouch_for(ways, paper, day)
      }
    }
  }

  @replies.flat_map(reply => reply.holdings(start))
    + @visits.filter_map(visit => visit.holding(ways))
}

// The copies of one paper that she has typed in, and then those from errands that she has run.
pub fn Answers.copies_of(self, paper: Paper, ways: [Way]) -> List<KnownCopy> {
  claim every day: Day {
    (any it in result { it.counts_on(day) }) == @vouch_for(ways, paper, day)
  }

  @replies.flat_map(reply => reply.copies_of(paper))
    + @visits.filter_map(visit => visit.copy_of(paper, ways))
}

fn Reply.copies_of(self, paper: Paper) -> List<KnownCopy> {
  claim every day: Day {
    (any it in result { it.counts_on(day) }) == @vouches_for(paper, day)
  }

  if @paper != paper { return [] }
  @copies().map(it => KnownCopy { due: it.arrives?.day_number(), until: it.expires?.day_number() })
}

fn Visit.copy_of(self, paper: Paper, ways: [Way]) -> KnownCopy? {
  issued = try @holding(ways)
  if issued.paper == paper { KnownCopy { due: issued.from, until: issued.until } } else { none }
}

fn Reply.holdings(self, start: Day) -> List<Holding> {
  claim every paper: Paper {
    every day: Day {
      if day >= start {
        (any holding in result { holding.covers(paper, day) }) == @vouches_for(paper, day)
      }
    }
  }

  @copies().map(dates => Holding {
    paper: @paper,
    from: dates.arrives?.day_number() else start,
    until: dates.expires?.day_number(),
  })
}

// This is none if the visit was saved when the rule book had a way that it no longer has.
pub fn Visit.way(self, ways: [Way]) -> Way? {
  claim (result is none) == every way in ways { way.id != @way_id }
  claim if result is some(way) { way.id == @way_id and ways.has(way) }

  ways.first_where(way => way.id == @way_id)
}

pub fn Visit.was_for(self, paper: Paper, ways: [Way]) -> Bool {
  @way(ways) is some(way) and way.gives == paper
}

fn Visit.holding(self, ways: [Way]) -> Holding? { (try @way(ways)).issue(@date.day_number()) }
