part of circles

// Whether `chain` leads from `first` through papers that have been seen, and none of them twice.
spec fn is_trail(needs: Needs, first: Paper, seen: Set<Paper>, chain: [Paper]) -> Bool {
  chain.size >= 1
    and chain[0] == first
    and are_distinct(chain)
    and (every paper in chain { seen.has(paper) })
    and every i in 1..chain.size { waits_for(needs, chain[i - 1], chain[i]) }
}

spec fn ends_one_of(chains: [List<Paper>], from: Int, paper: Paper) -> Bool {
  any i, chain in chains {
    i >= from and chain.size >= 1 and chain[chain.size - 1] == paper
  }
}

// Whether all that `paper` waits for has been seen, and it doesn't close a circle.
spec fn is_explored(needs: Needs, first: Paper, seen: Set<Paper>, paper: Paper) -> Bool {
  (every other: Paper {
    if waits_for(needs, paper, other) { seen.has(other) }
  }) and (paper == first or not waits_for(needs, paper, first))
}

// Going round a circle from `first` only meets papers that were seen, and none of those leads back.
proof fn no_way_back(needs: Needs, first: Paper, seen: Set<Paper>) {
  require seen.has(first)
  require every paper: Paper {
    if seen.has(paper) { is_explored(needs, first, seen, paper) }
  }

  claim is_on_no_circle(needs, first)

  prove every papers: List<Paper> {
    if is_circle(needs, papers) { not papers.has(first) }
  } by {
    if papers.find(first) is some(start) {
      prove every i in start..papers.size { seen.has(papers[i]) }
      prove seen.has(next_in(papers, papers.size - 1))
      prove every i in 0..papers.size { seen.has(papers[i]) }
      spec before = if start > 0 { start - 1 } else { papers.size - 1 }
      prove papers[before] != first and waits_for(needs, papers[before], first)
    }
  }
}

// A walk from each paper to one that it waits for either stops, or comes back to where it has been.
proof fn walk_on(needs: Needs, papers: [Paper], walked: [Paper], unwalked: [Paper]) {
  require walked.size >= 1 and are_distinct(walked) and every paper in walked { papers.has(paper) }
  require every i in 1..walked.size { waits_for(needs, walked[i - 1], walked[i]) }
  require every paper in papers { walked.has(paper) or unwalked.has(paper) }
  claim any paper in papers {
    waits_for_no_other(needs, paper, papers) or not is_on_no_circle(needs, paper)
  }

  decreases unwalked.size

  last = walked[walked.size - 1]
  if papers.first_where(other => other != last and waits_for(needs, last, other)) is some(next) {
    if walked.find(next) is some(at) {
      proof pigeonhole(walked, paper => paper, Paper.all)
      prove is_circle(needs, walked[at..]) and walked[at..].has(next)
    } else {
      walk_on(needs, papers, walked + [next], unwalked.filter(paper => paper != next))
    }
  }
}
