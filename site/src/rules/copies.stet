// Picks the two copies of a paper that an answer has room for, out of all that the page counts on.
import ./days { Day }
import ./ways { Holding }

pub data Copies { in_hand: Holding? = none, coming: Holding? = none }

spec fn lasts_as_long(it: Holding, other: Holding) -> Bool {
  it.until is none or (it.until is some(last) and other.until is some(end) and end <= last)
}

// Of those that have come by `today`, and of those that haven't, each is the one that lasts
// longest. One that has run out is still in her hand, and may have been shown on an errand.
pub fn copies_on(today: Day, held: [Holding]) -> Copies {
  claim if result.in_hand is some(it) { held.has(it) and it.from <= today }
  claim if result.coming is some(it) { held.has(it) and it.from > today }
  claim every other in held {
    (if other.from <= today { result.in_hand } else { result.coming }) is some(it)
      and lasts_as_long(it, other)
  }

  Copies {
    in_hand: longest(held.filter(it => it.from <= today)),
    coming: longest(held.filter(it => it.from > today)),
  }
}

// The copies as they stand if the last one that's taken to have come by `today` hasn't. This is
// none if there's no such copy that's still valid, or if another is on its way already.
pub fn copies_if_late(today: Day, held: [Holding]) -> Copies? {
  if held.any(it => it.from > today) { return none }
  late = try held.filter(it => not it.has_expired(today)).max_by(it => it.from)
  Copies { in_hand: longest(held.filter(it => it != late)), coming: late }
}

// Of those that last as long, it's the one that comes first.
fn longest(held: [Holding]) -> Holding? {
  held.sorted_by(it => it.from).max_by(it => (it.until is none, it.until else 0))
}
