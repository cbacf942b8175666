// Explains why a file can't be finished. One missing paper puts many others out of reach, so this
// cuts the list down to the papers that are really to blame.
import ./circles { Needs, circles_among }
import ./papers { Paper }
import ./reach { is_closed, lead_to, within_reach }
import ./slots { can_fill, is_drawn_from }
import ./ways { Way }

// Papers that hold each other back. With every other paper in the country in hand, she still
// couldn't get one of these, or finish her file. Yet any one of them would open the way to it.
pub type Knot { pub readonly ways: List<Way>, outside: List<Paper> }
  claim is_closed(@ways, @outside) and not @outside.has(:file)
  claim every paper: Paper { @outside.has(paper) or opens_the_way(@ways, @outside, paper) }

spec fn opens_the_way(ways: [Way], in_hand: [Paper], paper: Paper) -> Bool {
  every closed: List<Paper> {
    if is_closed(ways, closed) and is_drawn_from(in_hand, closed) and closed.has(paper) {
      closed.has(:file)
    }
  }
}

pub spec fn Knot.blames(self, paper: Paper) -> Bool { paper != :file and not @outside.has(paper) }

// Whether `papers` has every paper that any of the knots blames.
pub spec fn undoes_all(papers: [Paper], knots: [Knot]) -> Bool {
  every knot in knots {
    every paper: Paper {
      if knot.blames(paper) { papers.has(paper) }
    }
  }
}

// Whether someone with every other paper could finish her file.
pub spec fn has_a_desk(ways: [Way]) -> Bool {
  every closed: List<Paper> {
    if is_closed(ways, closed) and (every paper: Paper { paper == :file or closed.has(paper) }) {
      closed.has(:file)
    }
  }
}

// Whether the knot blames some paper, and none that's within reach.
pub spec fn is_fair(knot: Knot, ways: [Way], reachable: [Paper]) -> Bool {
  knot.ways == ways
    and (any paper: Paper { knot.blames(paper) })
    and every paper in reachable { not knot.blames(paper) }
}

// There's more than one knot if undoing the first would still leave her stuck.
pub fn find_knots(ways: [Way], reachable: [Paper]) -> List<Knot> {
  claim every knot in result { is_fair(knot, ways, reachable) }

  // No knot is left out: with all of them undone, the file is within reach.
  claim every closed: List<Paper> {
    if has_a_desk(ways)
        and is_closed(ways, closed)
        and is_drawn_from(reachable, closed)
        and undoes_all(closed, result) {
      closed.has(:file)
    }
  }

  var knots = List<Knot>(), in_hand = within_reach(ways, reachable)
  while not in_hand.has(:file) {
    invariant is_closed(ways, in_hand) and is_drawn_from(reachable, in_hand)
    invariant every knot in knots { is_fair(knot, ways, reachable) }
    invariant every closed: List<Paper> {
      if is_closed(ways, closed)
          and is_drawn_from(reachable, closed)
          and undoes_all(closed, knots) {
        is_drawn_from(in_hand, closed)
      }
    }

    knot = tighten(ways, in_hand)
    if knot.papers().is_empty() { break }
    in_hand = within_reach(ways, in_hand + knot.papers())
    knots.push(knot)
  }

  knots
}

// Hands her one paper after another for as long as that doesn't help. What's left is the knot.
fn tighten(ways: [Way], in_hand: [Paper]) -> Knot {
  proved require is_closed(ways, in_hand) and not in_hand.has(:file)
  claim result.ways == ways and is_drawn_from(in_hand, result.outside)

  var outside: List<Paper> = in_hand
  for at, paper in Paper.all {
    invariant is_closed(ways, outside)
      and not outside.has(:file)
      and is_drawn_from(in_hand, outside)
    invariant every tried in Paper.all[..at] {
      outside.has(tried) or opens_the_way(ways, outside, tried)
    }

    if outside.has(paper) { continue }
    wider = within_reach(ways, copy outside + [paper])
    if not wider.has(:file) { outside = wider }
  }

  Knot { ways, outside }
}

pub fn Knot.papers(self) -> List<Paper> {
  claim every paper: Paper { result.has(paper) == @blames(paper) }

  Paper.all.filter(paper => paper != :file and not @outside.has(paper))
}

// What a way into the knot lacks. It needs one paper from each of these groups.
pub fn Knot.lacks(self, way: Way) -> List<List<Paper>> {
  unfilled = way.slots.filter(slot => not slot.accepts.any(paper => @outside.has(paper)))
  if not unfilled.is_empty() { return unfilled.map(slot => slot.accepts) }

  // Every slot has a paper, but some would have to share one.
  accepted = @papers().filter(paper => way.slots.any(slot => slot.accepts.has(paper)))
  enough = accepted.filter(paper => can_fill(way.slots, copy @outside + [paper]))
  [if enough.is_empty() { accepted } else { enough }]
}

// This is empty if the knot is a dead end, where nothing waits for anything that waits for it.
pub fn Knot.circles(self) -> List<List<Paper>> {
  needs: Needs = Map.of(@papers(), paper => {
    (
      paper,
      @ways.filter(way => way.gives == paper).flat_map(way => @lacks(way).flat_map(group => group)),
    )
  })

  circles_among(@papers(), needs)
}
