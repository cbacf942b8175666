// Explains why a file can't be finished. One missing paper puts many others out of reach, so this
// cuts the list down to the papers that are really to blame.
import ./circles {
  Needs, are_distinct, circles_among, is_circle, next_in, waits_for, waits_for_no_other,
}
import ./papers { Paper }
import ./reach { is_closed, within_reach }
import ./slots { Slot, can_fill, fills, is_drawn_from, is_fillable }
import ./ways { Way }

part proofs/knots

// Papers that hold each other back. With every other paper in the country in hand, she still
// couldn't get one of these, or finish her file. Yet any one of them would open the way to it.
pub type Knot { pub readonly ways: List<Way>, outside: List<Paper> }
  claim is_closed(@ways, @outside) and not @outside.has(:file)
  claim every paper: Paper { @outside.has(paper) or opens_the_way(@ways, @outside, paper) }

spec fn opens_the_way(ways: [Way], in_hand: [Paper], paper: Paper) -> Bool {
  every closed: List<Paper> {
    if is_closed(ways, closed) and is_drawn_from(in_hand, closed) and closed.has(paper) {
      closed.has(:file)
    }
  }
}

pub spec fn Knot.blames(self, paper: Paper) -> Bool { paper != :file and not @outside.has(paper) }

// Whether `papers` has every paper that any of the knots blames.
pub spec fn undoes_all(papers: [Paper], knots: [Knot]) -> Bool {
  every knot in knots {
    every paper: Paper {
      if knot.blames(paper) { papers.has(paper) }
    }
  }
}

// Whether someone with every other paper could finish her file.
pub spec fn has_a_desk(ways: [Way]) -> Bool {
  every closed: List<Paper> {
    if is_closed(ways, closed) and (every paper: Paper { paper == :file or closed.has(paper) }) {
      closed.has(:file)
    }
  }
}

// Whether the knot blames some paper, and none that's within reach.
pub spec fn is_fair(knot: Knot, ways: [Way], reachable: [Paper]) -> Bool {
  knot.ways == ways
    and (any paper: Paper { knot.blames(paper) })
    and every paper in reachable { not knot.blames(paper) }
}

// There's more than one knot if undoing the first would still leave her stuck.
pub fn find_knots(ways: [Way], reachable: [Paper]) -> List<Knot> {
  claim every knot in result { is_fair(knot, ways, reachable) }

  // No knot is left out: with all of them undone, the file is within reach.
  claim every closed: List<Paper> {
    if has_a_desk(ways)
        and is_closed(ways, closed)
        and is_drawn_from(reachable, closed)
        and undoes_all(closed, result) {
      closed.has(:file)
    }
  }

  var knots = List<Knot>(), in_hand = within_reach(ways, reachable)
  while not in_hand.has(:file) {
    invariant is_closed(ways, in_hand) and is_drawn_from(reachable, in_hand)
    invariant every knot in knots { is_fair(knot, ways, reachable) }
    invariant every closed: List<Paper> {
      if is_closed(ways, closed)
          and is_drawn_from(reachable, closed)
          and undoes_all(closed, knots) {
        is_drawn_from(in_hand, closed)
      }
    }

    knot = tighten(ways, in_hand)
    if knot.papers().is_empty() { break }
    in_hand = within_reach(ways, in_hand + knot.papers())
    knots.push(knot)
  }

  knots
}

// Hands her one paper after another for as long as that doesn't help. What's left is the knot.
fn tighten(ways: [Way], in_hand: [Paper]) -> Knot {
  proved require is_closed(ways, in_hand) and not in_hand.has(:file)
  claim result.ways == ways and is_drawn_from(in_hand, result.outside)

  var outside: List<Paper> = in_hand
  for at, paper in Paper.all {
    invariant every tried in Paper.all[..at] {
      outside.has(tried) or opens_the_way(ways, outside, tried)
    }

    if outside.has(paper) { continue }
    wider = within_reach(ways, copy outside + [paper])
    if not wider.has(:file) { outside = wider }
  }

  Knot { ways, outside }
}

pub fn Knot.papers(self) -> List<Paper> {
  claim every paper: Paper { result.has(paper) == @blames(paper) }

  Paper.all.filter(paper => paper != :file and not @outside.has(paper))
}

spec fn Knot.has_nothing_for(self, slot: Slot) -> Bool {
  every paper in slot.accepts { not @outside.has(paper) }
}

spec fn Knot.would_do(self, way: Way, paper: Paper) -> Bool {
  @blames(paper) and asks_for(way, paper) and is_fillable(way.slots, @outside + [paper])
}

spec fn asks_for(way: Way, paper: Paper) -> Bool {
  any slot in way.slots { slot.accepts.has(paper) }
}

// Whether `paper` could go in a slot that she has nothing for. Or if there's no such slot, whether
// it would keep two slots from sharing a paper, or might along with others.
spec fn Knot.is_missed(self, way: Way, paper: Paper) -> Bool {
  opaque

  if any slot in way.slots { @has_nothing_for(slot) } {
    return any slot in way.slots { @has_nothing_for(slot) and slot.accepts.has(paper) }
  }

  if any other: Paper { @would_do(way, other) } { return @would_do(way, paper) }
  @blames(paper) and asks_for(way, paper)
}

// What a way into the knot lacks. It needs one paper from each of these groups.
pub fn Knot.lacks(self, way: Way) -> List<List<Paper>> {
  claim not result.is_empty()
  claim every paper: Paper {
    (any group in result { group.has(paper) }) == @is_missed(way, paper)
  }

  // A shut door stays shut until she has a paper from each group.
  claim every papers: List<Paper> {
    if not is_fillable(way.slots, @outside) and fills(papers, way.slots) and not papers.has(:file) {
      every group in result {
        any paper in papers { group.has(paper) }
      }
    }
  }

  unfilled = way.slots.filter(slot => not slot.accepts.any(paper => @outside.has(paper)))
  if not unfilled.is_empty() { return unfilled.map(slot => slot.accepts) }

  // Every slot has a paper, but some would have to share one.
  accepted = @papers().filter(paper => way.slots.any(slot => slot.accepts.has(paper)))
  prove every paper: Paper {
    accepted.has(paper) == (@blames(paper) and asks_for(way, paper))
  }

  var enough = List<Paper>()
  for at, paper in accepted {
    invariant every other: Paper {
      enough.has(other) == (accepted[..at].has(other) and @would_do(way, other))
    }

    if can_fill(way.slots, copy @outside + [paper]) { enough.push(paper) }
  }

  prove every paper: Paper { enough.has(paper) == @would_do(way, paper) }
  prove every slot in way.slots { not @has_nothing_for(slot) }
  group = if enough.is_empty() { accepted } else { enough }
  prove if not enough.is_empty() { @would_do(way, enough[0]) }
  prove every paper: Paper { group.has(paper) == @is_missed(way, paper) }
  proof every_filling_has_one(self, way)
  [group]
}

spec fn Knot.holds_up(self, paper: Paper, missing: Paper) -> Bool {
  @blames(paper) and any way in @ways { way.gives == paper and @is_missed(way, missing) }
}

spec fn Knot.has_circle(self, papers: [Paper]) -> Bool {
  papers.size >= 2
    and are_distinct(papers)
    and every i, paper in papers { @holds_up(paper, next_in(papers, i)) }
}

// Whether each way to the paper, if there's any, would take a copy of it or the finished file.
spec fn has_no_way_in(ways: [Way], paper: Paper) -> Bool {
  every way in ways {
    every papers: List<Paper> {
      if way.gives == paper and fills(papers, way.slots) { papers.has(paper) or papers.has(:file) }
    }
  }
}

// This is empty if the knot is a dead end, where nothing waits for anything that waits for it.
pub fn Knot.circles(self) -> List<List<Paper>> {
  claim every circle in result { @has_circle(circle) }

  // Every paper that lies on any circle is named.
  claim every papers: List<Paper> {
    if @has_circle(papers) {
      every paper in papers {
        any circle in result { circle.has(paper) }
      }
    }
  }

  // She's never sent after a link that isn't in the rule book, or a door that would open anyway.
  claim every circle in result {
    every i, paper in circle {
      @blames(paper) and any way in @ways {
        way.gives == paper
          and asks_for(way, next_in(circle, i))
          and not is_fillable(way.slots, @outside)
      }
    }
  }

  // A knot is only called a dead end if it has a paper that no others would get her.
  claim if result.is_empty() and (any paper: Paper { @blames(paper) }) {
    any paper: Paper { @blames(paper) and has_no_way_in(@ways, paper) }
  }

  needs = @needs()
  papers = @papers()
  proof same_circles(self, needs)
  proof dead_ends_are_real(self, needs, papers)
  circles_among(papers, needs)
}

fn Knot.needs(self) -> Needs {
  claim @is_mapped_by(result)

  var needs: Needs = Map()
  papers = @papers()
  for at, paper in papers {
    invariant every done: Paper {
      every missing: Paper {
        waits_for(needs, done, missing) == (papers[..at].has(done) and @holds_up(done, missing))
      }
    }

    needs[paper] = @missing_for(paper)
  }

  needs
}

fn Knot.missing_for(self, paper: Paper) -> List<Paper> {
  claim every missing: Paper {
    result.has(missing) == any way in @ways { way.gives == paper and @is_missed(way, missing) }
  }

  var found = List<Paper>()
  for way in @ways {
    if way.gives != paper { continue }
    lacking = @lacks(way).flat_map(group => group)
    prove every missing: Paper { lacking.has(missing) == @is_missed(way, missing) }
    found += lacking
  }

  found
}
