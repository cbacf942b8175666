// Picks the two copies of a paper that an answer has room for, out of all that the page counts on.
import ./days { Day }
import ./ways { Holding }

pub data Copies { in_hand: Holding? = none, coming: Holding? = none }

spec fn lasts_as_long(it: Holding, other: Holding) -> Bool {
  it.until is none or (it.until is some(last) and other.until is some(end) and end <= last)
}

// Of those that have come by `today`, and of those that haven't, each is the one that lasts
// longest. One that has run out is still in her hand, and may have been shown on an errand.
pub fn copies_on(today: Day, held: [Holding]) -> Copies {
  claim if result.in_hand is some(it) { held.has(it) and it.from <= today }
  claim if result.coming is some(it) { held.has(it) and it.from > today }
  claim every other in held {
    (if other.from <= today { result.in_hand } else { result.coming }) is some(it)
      and lasts_as_long(it, other)
  }

  Copies {
    in_hand: longest(held.filter(it => it.from <= today)),
    coming: longest(held.filter(it => it.from > today)),
  }
}

// Of those that last as long, it's the one that comes first.
fn longest(held: [Holding]) -> Holding? {
  held.sorted_by(it => it.from).max_by(it => (it.until is none, it.until else 0))
}
