import ./papers { Paper }

// For each paper, the missing papers that it waits for.
pub type Needs = Map<Paper, List<Paper>>

spec fn waits_for(needs: Needs, paper: Paper, other: Paper) -> Bool {
  needs.get(paper) is some(others) and others.has(other)
}

spec fn is_chain(needs: Needs, papers: [Paper]) -> Bool {
  every i in 1..papers.size { waits_for(needs, papers[i - 1], papers[i]) }
}

// The shortest circle of two or more papers that begins at `first`. No link is left out: each
// paper waits for the next, and the last waits for the first.
pub fn circle_from(first: Paper, needs: Needs) -> List<Paper>? {
  claim if result is some(circle) {
    circle.size >= 2 and circle[0] == first and is_chain(needs, circle + [first])
  }

  var chains: List<List<Paper>> = [[first]], seen = Set.of([first]), at = 0
  while at < chains.size {
    invariant every chain in chains {
      chain.size >= 1 and chain[0] == first and is_chain(needs, chain)
    }

    chain = copy chains[at]
    at += 1
    waited_for = needs.get(chain[chain.size - 1]) else continue
    if chain.size >= 2 and waited_for.has(first) { return chain }
    for next in waited_for {
      if seen.has(next) { continue }
      seen.add(next)
      chains.push(chain + [next])
    }
  }

  none
}

// Enough circles to name every one of `papers` that lies on any.
pub fn circles_among(papers: [Paper], needs: Needs) -> List<List<Paper>> {
  var circles = List<List<Paper>>()
  for paper in papers {
    if circles.any(circle => circle.has(paper)) { continue }
    if circle_from(paper, needs) is some(circle) { circles.push(circle) }
  }

  circles
}
