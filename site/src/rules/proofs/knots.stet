part of knots

spec fn Knot.is_mapped_by(self, needs: Needs) -> Bool {
  every paper: Paper {
    every missing: Paper {
      waits_for(needs, paper, missing) == @holds_up(paper, missing)
    }
  }
}

proof fn same_circles(knot: Knot, needs: Needs) {
  require knot.is_mapped_by(needs)
  claim every papers: List<Paper> { is_circle(needs, papers) == knot.has_circle(papers) }
}
