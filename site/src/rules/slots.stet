// An office asks for several proofs at once, and each has to be a separate paper.
import ./papers { Paper }

// One proof that an office asks for. The paper that it usually gets is listed first.
pub data Slot { label: Text, accepts: List<Paper> }

// Whether `papers` has an accepted paper for each slot in turn, and none of them twice.
pub fn fills(papers: [Paper], slots: [Slot]) -> Bool {
  papers.size == slots.size
    and (every i in 0..slots.size { slots[i].accepts.has(papers[i]) })
    and (every i in 0..papers.size {
      every j in 0..i { papers[i] != papers[j] }
    })
}

pub spec fn is_drawn_from(papers: [Paper], in_hand: [Paper]) -> Bool {
  every paper in papers { in_hand.has(paper) }
}

// Lists every way to fill the slots from the papers in hand. Taking the first paper that fits each
// slot wouldn't do, since a later slot may have no other.
pub fn fillings(slots: [Slot], in_hand: [Paper]) -> List<List<Paper>> {
  claim every papers in result { fills(papers, slots) and is_drawn_from(papers, in_hand) }
  claim every papers: List<Paper> {
    if fills(papers, slots) and is_drawn_from(papers, in_hand) { result.has(papers) }
  }

  last = slots.last() else return [[]]
  rest = slots[..slots.size - 1]
  beginnings = fillings(rest, in_hand)
  found = extend_each(beginnings, last.accepts.filter(paper => in_hand.has(paper)))
  prove every papers: List<Paper> {
    if fills(papers, slots) and is_drawn_from(papers, in_hand) { found.has(papers) }
  } by {
    prove fills(papers[..rest.size], rest) and is_drawn_from(papers[..rest.size], in_hand)
  }

  found
}

// Follows each beginning with each choice that it doesn't have already.
fn extend_each(beginnings: [List<Paper>], choices: [Paper]) -> List<List<Paper>> {
  claim every papers in result {
    any beginning in beginnings {
      any paper in choices { not beginning.has(paper) and papers == beginning + [paper] }
    }
  }

  claim every beginning in beginnings {
    every paper in choices { beginning.has(paper) or result.has(beginning + [paper]) }
  }

  var found = List<List<Paper>>()
  for beginning in beginnings {
    for paper in choices {
      if not beginning.has(paper) { found.push(beginning + [paper]) }
    }
  }

  found
}

pub spec fn is_fillable(slots: [Slot], in_hand: [Paper]) -> Bool {
  any papers: List<Paper> { fills(papers, slots) and is_drawn_from(papers, in_hand) }
}

pub fn can_fill(slots: [Slot], in_hand: [Paper]) -> Bool {
  claim result == is_fillable(slots, in_hand)

  not fillings(slots, in_hand).is_empty()
}
