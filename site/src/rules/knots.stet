// Explains why a file can't be finished. One missing paper puts many others out of reach, so this
// cuts the list down to the papers that are really to blame.
import ./circles { Needs, circles_among }
import ./papers { Paper }
import ./reach { is_closed, within_reach }
import ./slots { can_fill }
import ./ways { Way }

// Papers that hold each other back. With every other paper in the country in hand, she still
// couldn't get one of these, or finish her file.
pub type Knot { pub readonly ways: List<Way>, outside: List<Paper> }
  claim is_closed(@ways, @outside) and not @outside.has(:file)

// There's more than one knot if undoing the first would still leave her stuck.
pub fn find_knots(ways: [Way], reachable: [Paper]) -> List<Knot> {
  var knots = List<Knot>(), in_hand = within_reach(ways, reachable)
  while not in_hand.has(:file) {
    knot = tighten(ways, in_hand)
    if knot.papers().is_empty() { break }
    in_hand = within_reach(ways, in_hand + knot.papers())
    knots.push(knot)
  }

  knots
}

// Hands her one paper after another for as long as that doesn't help. What's left is the knot.
fn tighten(ways: [Way], in_hand: [Paper]) -> Knot {
  proved require is_closed(ways, in_hand) and not in_hand.has(:file)

  var outside: List<Paper> = in_hand
  for paper in Paper.all {
    if outside.has(paper) { continue }
    wider = within_reach(ways, copy outside + [paper])
    if not wider.has(:file) { outside = wider }
  }

  Knot { ways, outside }
}

pub fn Knot.papers(self) -> List<Paper> {
  claim every paper: Paper {
    result.has(paper) == (paper != :file and not @outside.has(paper))
  }

  Paper.all.filter(paper => paper != :file and not @outside.has(paper))
}

// What a way into the knot lacks. It needs one paper from each of these groups.
pub fn Knot.lacks(self, way: Way) -> List<List<Paper>> {
  unfilled = way.slots.filter(slot => not slot.accepts.any(paper => @outside.has(paper)))
  if not unfilled.is_empty() { return unfilled.map(slot => slot.accepts) }

  // Every slot has a paper, but some would have to share one.
  accepted = @papers().filter(paper => way.slots.any(slot => slot.accepts.has(paper)))
  enough = accepted.filter(paper => can_fill(way.slots, copy @outside + [paper]))
  [if enough.is_empty() { accepted } else { enough }]
}

// This is empty if the knot is a dead end, where nothing waits for anything that waits for it.
pub fn Knot.circles(self) -> List<List<Paper>> {
  needs: Needs = Map.of(@papers(), paper => {
    (
      paper,
      @ways.filter(way => way.gives == paper).flat_map(way => @lacks(way).flat_map(group => group)),
    )
  })

  circles_among(@papers(), needs)
}
