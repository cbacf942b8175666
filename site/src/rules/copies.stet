// The copies of one paper that the page counts on, and the two of them that it speaks of.
import ./days { Day }

// `due` is none for a copy that she said was in her hand, and `until` for one that never expires.
pub data KnownCopy { due: Day? = none, until: Day? = none }

// A copy counts as in hand from the day that it's due.
pub fn KnownCopy.has_come(self, day: Day) -> Bool { (@due else day) <= day }

pub fn KnownCopy.has_expired(self, day: Day) -> Bool { @until is some(last) and day > last }

pub spec fn KnownCopy.counts_on(self, day: Day) -> Bool { @has_come(day) and not @has_expired(day) }

// Those that she said were in her hand come first, and then the others by the day that they're due.
pub fn KnownCopy.order(self) -> (Bool, Day) { (@due is not none, @due else 0) }

pub data Copies { in_hand: KnownCopy? = none, coming: KnownCopy? = none }

spec fn is_due_after(it: KnownCopy, day: Day) -> Bool { it.due is some(due) and due > day }

spec fn lasts_as_long(it: KnownCopy, other: KnownCopy) -> Bool {
  it.until is none or (it.until is some(last) and other.until is some(end) and end <= last)
}

// Of those that have come by `today`, and of those that haven't, each is the one that lasts
// longest. One that has run out is still in her hand, and may have been shown on an errand.
pub fn copies_on(today: Day, held: [KnownCopy]) -> Copies {
  claim if result.in_hand is some(it) { held.has(it) and not is_due_after(it, today) }
  claim if result.coming is some(it) { held.has(it) and is_due_after(it, today) }
  claim every other in held {
    (if is_due_after(other, today) { result.coming } else { result.in_hand }) is some(it)
      and lasts_as_long(it, other)
  }

  Copies {
    in_hand: longest(held.filter(it => it.has_come(today))),
    coming: longest(held.filter(it => not it.has_come(today))),
  }
}

// Of those that last as long, it's the one that comes first.
pub fn longest(held: [KnownCopy]) -> KnownCopy? {
  held.sorted_by(it => it.order()).max_by(it => (it.until is none, it.until else 0))
}
