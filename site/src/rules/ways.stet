// A way is one procedure for getting a paper. A paper may have several, or none.
import ./days { Day, Holiday, Weekday, weekday }
import ./papers { Paper }
import ./slots { Slot }

pub data Office {
  name: Text,
  open_on: List<Weekday>,
  shut_on: List<Holiday> = [],
  // Whether it's where she works, so that she can go on a workday.
  is_at_work: Bool = false,
}

pub fn Office.is_open(self, day: Day) -> Bool {
  @open_on.has(weekday(day)) and not @shut_on.any(holiday => holiday.falls_on(day))
}

pub type Days = Int where it >= 1
pub type Wait = Int where it >= 0

// A way with no wait takes no paper that could itself have come with none. So no errands can ever
// vouch for each other, and those of one day work in any order that has the instant ones first.
pub data Way {
  key id: Text,
  task: Text,
  office: Office,
  slots: List<Slot>,
  gives: Paper,
  wait: Wait,
  // This counts the day that the paper arrives. It's none for a paper that never expires.
  lasts: Days? = none,
} where wait >= 1 or may_be_instant(gives, slots)

pub fn may_be_instant(gives: Paper, slots: [Slot]) -> Bool {
  gives.can_be_instant()
    and slots.all(slot => slot.accepts.all(paper => not paper.can_be_instant()))
}

// Whether its paper is handed over on the spot.
pub fn Way.is_instant(self) -> Bool { @wait == 0 }

// The wait that she's told of. The finished file has none, whatever its way says for the planner.
pub fn Way.stated_wait(self) -> Wait? {
  if @gives == :file { none } else { @wait }
}

// One copy of a paper, and the days on which it can be shown, including both ends.
// A supposed one stands for a paper that she hasn't been asked about yet.
pub data Holding { paper: Paper, from: Day, until: Day? = none, is_supposed: Bool = false }

pub fn Holding.has_expired(self, day: Day) -> Bool { @until is some(last) and day > last }

pub fn Holding.covers(self, paper: Paper, day: Day) -> Bool {
  claim result == (paper == @paper and @from <= day <= (@until else day))

  paper == @paper and @from <= day and not @has_expired(day)
}

// The copy that someone gets by applying on `day`.
pub fn Way.issue(self, day: Day) -> Holding {
  claim result.paper == @gives and result.from == day + @wait
  claim (result.until is none) == (@lasts is none)
  claim if @lasts is some(lasts) { result.until == result.from + lasts - 1 }

  from = day + @wait
  Holding { paper: @gives, from, until: @lasts.map(lasts => from + lasts - 1) }
}
