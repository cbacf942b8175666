// Finds the circles that a plan gets her out of, so that the page can say how.
import ./circles { Needs, circle_from }
import ./errands { Errand }
import ./papers { Paper }
import ./plan { Plan }
import ./ways { Way }

// Taken the usual way, the errand's paper would begin `circle`. It brings `instead` in place of
// the second paper there.
pub data Detour { errand: Errand, circle: List<Paper>, instead: List<Paper> }

// `ways` are all of the country's, since the usual way may be one that she has ruled out.
pub fn find_detours(plan: Plan, ways: [Way]) -> List<Detour> {
  var found = List<Detour>()
  for errand in plan.errands {
    circle = circle_from(errand.way.gives, usual_needs(plan, ways, errand)) else continue
    if found.any(earlier => circle.all(paper => earlier.circle.has(paper))) { continue }
    found.push(Detour { errand, instead: stand_ins(ways, errand, circle[1]), circle })
  }

  found
}

fn usual_way(ways: [Way], paper: Paper) -> Way? { ways.first_where(way => way.gives == paper) }

fn usual_papers(way: Way) -> List<Paper> { way.slots.filter_map(slot => slot.accepts.first()) }

// What each paper would be waiting for on the day of the errand, if she only knew the usual ways.
fn usual_needs(plan: Plan, ways: [Way], errand: Errand) -> Needs {
  missing = Paper.all.filter(paper => {
    paper == errand.way.gives or not plan.situation.will_have(plan.errands, paper, errand.day)
  })

  Map.of(missing, paper => {
    usual = usual_way(ways, paper).map(usual_papers) else []
    (paper, usual.filter(other => missing.has(other)))
  })
}

// A proof that the usual way asks for too has no part in it, whichever paper she shows for it,
// unless it's the one that `avoided` is usually shown for.
fn stand_ins(ways: [Way], errand: Errand, avoided: Paper) -> List<Paper> {
  usual = usual_way(ways, errand.way.gives) else panic("the errand's own way gives this paper")
  var papers = List<Paper>()
  for i, slot in errand.way.slots {
    if not usual.slots.has(slot) or slot.accepts.first() == avoided {
      papers.push(errand.brings[i])
    }
  }

  papers
}
