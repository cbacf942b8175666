import ./papers { Paper }

part proofs/circles

// For each paper, the missing papers that it waits for.
pub type Needs = Map<Paper, List<Paper>>

pub spec fn waits_for(needs: Needs, paper: Paper, other: Paper) -> Bool {
  needs.get(paper) is some(others) and others.has(other)
}

pub spec fn are_distinct(papers: [Paper]) -> Bool {
  every i in 0..papers.size {
    every j in 0..i { papers[i] != papers[j] }
  }
}

// The paper after the one at `at`, going round.
pub spec fn next_in(circle: [Paper], at: Int) -> Paper {
  require 0 <= at < circle.size

  if at + 1 < circle.size { circle[at + 1] } else { circle[0] }
}

// No link is left out: each paper waits for the next, and the last waits for the first.
pub spec fn is_circle(needs: Needs, papers: [Paper]) -> Bool {
  papers.size >= 2
    and are_distinct(papers)
    and every i, paper in papers { waits_for(needs, paper, next_in(papers, i)) }
}

pub spec fn is_on_no_circle(needs: Needs, paper: Paper) -> Bool {
  every papers: List<Paper> { not (is_circle(needs, papers) and papers.has(paper)) }
}

pub spec fn waits_for_no_other(needs: Needs, paper: Paper, papers: [Paper]) -> Bool {
  every other in papers { other == paper or not waits_for(needs, paper, other) }
}

// The shortest circle that begins at `first`.
pub fn circle_from(first: Paper, needs: Needs) -> List<Paper>? {
  claim if result is some(circle) { is_circle(needs, circle) and circle[0] == first }
  claim if result is none { is_on_no_circle(needs, first) }

  var chains: List<List<Paper>> = [[first]], seen = Set.of([first]), at = 0
  while at < chains.size {
    invariant 0 <= at <= chains.size and seen.has(first)
    invariant every chain in chains { is_trail(needs, first, seen, chain) }
    invariant every paper: Paper {
      if seen.has(paper) {
        is_explored(needs, first, seen, paper) or ends_one_of(chains, at, paper)
      }
    }

    chain = copy chains[at]
    at += 1
    waited_for = needs.get(chain[chain.size - 1]) else continue
    if chain.size >= 2 and waited_for.has(first) { return chain }
    for i, next in waited_for {
      invariant 1 <= at <= chains.size and seen.has(first) and is_trail(needs, first, seen, chain)
      invariant every other in chains { is_trail(needs, first, seen, other) }
      invariant every other in waited_for[..i] { seen.has(other) }
      invariant every paper: Paper {
        if seen.has(paper) {
          paper == chain[chain.size - 1]
            or is_explored(needs, first, seen, paper)
            or ends_one_of(chains, at, paper)
        }
      }

      if seen.has(next) { continue }
      seen.add(next)
      chains.push(chain + [next])
    }
  }

  proof no_way_back(needs, first, seen)
  none
}

// Enough circles to name every one of `papers` that lies on any.
pub fn circles_among(papers: [Paper], needs: Needs) -> List<List<Paper>> {
  claim every circle in result { is_circle(needs, circle) }
  claim every paper in papers {
    is_on_no_circle(needs, paper) or any circle in result { circle.has(paper) }
  }

  claim if result.is_empty() and not papers.is_empty() {
    any paper in papers { waits_for_no_other(needs, paper, papers) }
  }

  if papers.first() is some(first) {
    proof walk_on(needs, papers, [first], papers.filter(paper => paper != first))
  }

  var circles = List<List<Paper>>()
  for paper in papers {
    if circles.any(circle => circle.has(paper)) { continue }
    if circle_from(paper, needs) is some(circle) { circles.push(circle) }
  }

  circles
}
