// The rules of the form for a paper's copies: what it starts from, what its buttons do, and what it
// saves. views/dates_form.stet only draws it.
import ./answers { Date, Dates, Reply }
import ./copies { Copies, KnownCopy, copies_on, longest }
import ./days { Day, date_of }
import ./papers { Paper }

// The button that opens the form: "Yes", "It's on its way" or "That one hasn't come yet".
pub type Opener = yes | on_its_way | late

// The copies that the form asks about.
pub type Parts = in_hand | coming | both

// `held_until` is about the copy in her hand, and `arrives` and `expires` about the one on its way.
// A part that's removed keeps its dates, in case she adds it back.
pub data Form {
  paper: Paper,
  parts: Parts,
  held_until: Date?,
  arrives: Date?,
  expires: Date?,
  is_focus_on_coming: Bool,
}

// The copy that "That one hasn't come yet" would move from her hand to on its way. It's the valid
// one that was due last, unless another is on its way already.
pub fn may_be_late(paper: Paper, held: [KnownCopy], today: Day) -> KnownCopy? {
  if not paper.can_expire or not held.all(it => it.has_come(today)) { return none }
  held.filter(it => not it.has_expired(today)).max_by(it => it.order())
}

// The copies that the form starts from, out of all of the paper's that are `held`.
pub fn given_copies(paper: Paper, opener: Opener, held: [KnownCopy], today: Day) -> Copies {
  // A paper that can't expire has just one copy, and its form only asks when that arrives.
  if not paper.can_expire {
    return Copies { coming: held.filter(it => it.due is not none).min_by(it => it.order()) }
  }

  if opener == :late and may_be_late(paper, held, today) is some(late) {
    return Copies { in_hand: longest(held.filter(it => it != late)), coming: late }
  }

  copies_on(today, held)
}

pub fn Form.new(paper: Paper, opener: Opener, given: Copies, today: Day) -> Form {
  Form {
    paper,
    parts: match (opener, given.in_hand, given.coming) {
      (:yes, some(_), some(_)) => :both
      (:yes, _, _) => :in_hand
      (_, some(_), _) => :both
      (_, none, _) => :coming
    },
    held_until: if given.in_hand is some(it) { as_date(it.until) } else { borrowed_day(given) },
    // The page can't know when a late paper will come, so she has to say.
    arrives: if given.coming is some(it) and not it.has_come(today) {
      as_date(it.due)
    } else {
      none
    },
    expires: as_date(given.coming?.until),
    is_focus_on_coming: opener != :yes,
  }
}

// "Yes" about her only copy, while it's on its way, means that it has come. So the copy in her hand
// borrows that one's last day.
fn borrowed_day(given: Copies) -> Date? {
  if given.in_hand is none { as_date(given.coming?.until) } else { none }
}

pub fn Form.has_in_hand(self) -> Bool { @parts != :coming }

pub fn Form.has_coming(self) -> Bool { @parts != :in_hand }

pub fn Form.can_add_other(self) -> Bool { @paper.can_expire and @parts != :both }

// She has two copies after all, so the one in her hand gives back a day that it borrowed. Any other
// day that she has typed there is its own.
pub fn Form.add_other(edit self, given: Copies) {
  if @held_until == borrowed_day(given) { @held_until = none }
  @is_focus_on_coming = @has_in_hand() and @held_until is not none
  @parts = :both
}

pub fn Form.remove_in_hand(edit self) {
  @parts = :coming
  @is_focus_on_coming = true
}

pub fn Form.remove_coming(edit self) {
  @parts = :in_hand
  @is_focus_on_coming = false
}

// The day on which a copy is due that saving the form would drop.
pub fn Form.drops_one_due_on(self, given: Copies) -> Day? {
  if @has_coming() { none } else { given.coming?.due }
}

pub fn Form.reply(self) -> Reply {
  in_hand = Dates { expires: @held_until }
  coming = Dates { arrives: @arrives, expires: if @paper.can_expire { @expires } else { none } }
  match @parts {
    :in_hand => Reply { paper: @paper, dates: in_hand }
    :coming => Reply { paper: @paper, dates: coming }
    :both => Reply { paper: @paper, dates: in_hand, renewal: coming }
  }
}

pub fn Form.is_backward(self) -> Bool {
  @has_coming() and @arrives is some(first) and @expires is some(last) and last < first
}

pub fn Form.is_due_already(self, today: Day) -> Bool { not @reply().can_be_saved_on(today) }

pub fn Form.can_save(self, today: Day) -> Bool {
  @is_filled_in() and not @is_backward() and not @is_due_already(today)
}

fn Form.is_filled_in(self) -> Bool {
  (not @has_in_hand() or @held_until is not none)
    and (not @has_coming()
      or (@arrives is not none and (@expires is not none or not @paper.can_expire)))
}

// This is none for a day that she couldn't type.
pub fn as_date(day: Day?) -> Date? { Date.of(date_of(try day)) }
