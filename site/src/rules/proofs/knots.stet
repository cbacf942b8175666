part of knots

spec fn Knot.is_mapped_by(self, needs: Needs) -> Bool {
  every paper: Paper {
    every missing: Paper {
      waits_for(needs, paper, missing) == @holds_up(paper, missing)
    }
  }
}

proof fn same_circles(knot: Knot, needs: Needs) {
  require knot.is_mapped_by(needs)
  claim every papers: List<Paper> { is_circle(needs, papers) == knot.has_circle(papers) }
}

// However a shut way's slots are filled, that takes one of the papers that it misses.
proof fn every_filling_has_one(knot: Knot, way: Way) {
  claim every papers: List<Paper> {
    if not is_fillable(way.slots, knot.outside)
        and fills(papers, way.slots)
        and not papers.has(:file) {
      any paper in papers { knot.is_missed(way, paper) }
    }
  }

  prove every papers: List<Paper> {
    if not is_fillable(way.slots, knot.outside)
        and fills(papers, way.slots)
        and not papers.has(:file) {
      any paper in papers { knot.is_missed(way, paper) }
    }
  } by {
    prove every paper in papers { asks_for(way, paper) }
    prove any paper in papers { knot.blames(paper) }
    prove every other: Paper {
      if knot.would_do(way, other) {
        any paper in papers { knot.would_do(way, paper) }
      }
    } by {
      one_of_them_would_do(way.slots, knot.outside, other, papers)
    }
  }
}

// If one more paper would fill the slots, then so would one from any other filling.
proof fn one_of_them_would_do(slots: [Slot], in_hand: [Paper], extra: Paper, full: [Paper]) {
  require not is_fillable(slots, in_hand)
    and is_fillable(slots, in_hand + [extra])
    and fills(full, slots)
  claim any paper in full {
    not in_hand.has(paper) and is_fillable(slots, in_hand + [paper])
  }

  prove every near: List<Paper> {
    if fills(near, slots) and is_drawn_from(near, in_hand + [extra]) {
      any paper in full {
        not in_hand.has(paper) and is_fillable(slots, in_hand + [paper])
      }
    }
  } by {
    if near.find(extra) is some(gap) {
      close_gap(slots, in_hand, full, near, gap, range_list(0, slots.size))
    }
  }
}

// `near` fills every slot but `gap` from the papers in hand. Put the paper of `full` there. If that
// was in another slot, the gap moves, but there's one slot fewer in which the two may differ.
proof fn close_gap(
  slots: [Slot],
  in_hand: [Paper],
  full: [Paper],
  near: [Paper],
  gap: Int,
  differing: [Int],
) {
  require not is_fillable(slots, in_hand) and fills(full, slots)
  require near.size == slots.size and 0 <= gap < slots.size
  require every i, paper in near {
    i == gap
      or slots[i].accepts.has(paper)
        and in_hand.has(paper)
        and (paper == full[i] or differing.has(i))
  }

  require every i in 0..near.size {
    every j in 0..i { i == gap or j == gap or near[i] != near[j] }
  }

  claim any paper in full {
    not in_hand.has(paper) and is_fillable(slots, in_hand + [paper])
  }

  decreases differing.size

  next = near[..gap] + [full[gap]] + near[gap + 1..]
  prove next.size == near.size and every i, paper in next {
    paper == if i == gap { full[gap] } else { near[i] }
  }

  prove every i, paper in near {
    if i != gap and paper == full[gap] {
      any other in full {
        not in_hand.has(other) and is_fillable(slots, in_hand + [other])
      }
    }
  } by {
    close_gap(slots, in_hand, full, next, i, differing.filter(at => at != i))
  }

  if every i, paper in near { i == gap or paper != full[gap] } {
    prove fills(next, slots) and is_drawn_from(next, in_hand + [full[gap]])
    prove not is_drawn_from(next, in_hand)
    prove not in_hand.has(full[gap]) and is_fillable(slots, in_hand + [full[gap]])
  }
}

proof fn dead_ends_are_real(knot: Knot, needs: Needs, blamed: [Paper]) {
  require knot.is_mapped_by(needs)
    and every paper: Paper { blamed.has(paper) == knot.blames(paper) }
  claim every paper in blamed {
    if waits_for_no_other(needs, paper, blamed) { has_no_way_in(knot.ways, paper) }
  }

  prove every way in knot.ways {
    every papers: List<Paper> {
      if knot.blames(way.gives) and fills(papers, way.slots) and not papers.has(:file) {
        any missing in papers {
          knot.blames(missing) and waits_for(needs, way.gives, missing)
        }
      }
    }
  } by {
    every_filling_has_one(knot, way)
  }
}
