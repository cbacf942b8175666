import ./itinerary { steps_of }
import ./rondavia { all_ways }
import ./samples { Hire, Sample, held, monday, outline, way }

data Interview { asked: List<Paper>, advice: Advice }

// Answers each question from what she really holds.
fn interview(actual: Situation) -> Interview {
  var known = Situation { ..actual, held: [] }, asked = List<Paper>()
  loop {
    advice = advise(known, Paper.all.filter(paper => paper != :file and not asked.has(paper)))
    :ask(question) = advice else return Interview { asked, advice }
    expect question.trail[0].way.gives == :file and question.trail.last()?.paper == question.paper
    asked.push(question.paper)
    known.held += actual.held.filter(holding => holding.paper == question.paper)
  }
}

fn in_rondavia(papers: [Paper]) -> Situation {
  Situation { ways: all_ways, held: papers.map(paper => held(paper)), start: monday }
}

test "someone who has all that the desk wants is asked about nothing else" {
  papers: List<Paper> = [
    :passport, :residence_card, :contract, :bank_account, :lease, :tax_number, :insurance,
  ]
  done = interview(in_rondavia(papers))
  expect done.asked == papers
  expect done.advice is :go(plan) and plan.errands.size == 1 and plan.finish == monday
}

test "a missing paper leads only to the questions about getting it" {
  done = interview(in_rondavia([
    :passport, :residence_card, :contract, :bank_account, :lease, :tax_number,
  ]))
  expect done.asked[6..] == [:insurance, :medical]
  :go(plan) = done.advice else panic("there's a plan")
  expect outline(plan.errands) == [
    "0: medical <- passport",
    "2: insurance <- tax_number bank_account medical",
    "7: file <- passport residence_card contract bank_account lease tax_number insurance",
  ]
}

test "the questions stop as soon as no answer could help" {
  done = interview(in_rondavia([:contract]))
  expect done.advice is :stuck(_, _) and not done.asked.has(:payslip)
}

fn expect_as_good_as_asking_everything(actual: Situation) {
  done = interview(actual)
  match quickest(actual) {
    :planned(best) => {
      :go(plan) = done.advice else panic("there's a plan")
      expect plan.finish == best.finish

      // She's never sent for a paper that she might have in her bag.
      expect plan.errands.all(errand => errand.finishes_file() or done.asked.has(errand.way.gives))
    }
    else => expect done.advice is :stuck(_, _) | :too_far
  }
}

test "in any small country, the interview ends as well as asking everything would" (
  sample: Sample,
) {
  expect_as_good_as_asking_everything(sample.situation())
}

test "in Rondavia, the interview ends as well as asking everything would" (hire: Hire) {
  expect_as_good_as_asking_everything(hire.situation())
}

// Tries each errand on each sooner day that she could run it.
fn expect_no_needless_wait(actual: Situation) {
  :go(plan) = interview(actual).advice else return
  for i, step in steps_of(plan) {
    var errands = copy plan.errands, could_go_sooner = false
    for day in actual.start..step.errand.day {
      errands[i].day = day
      if not plan.situation.allows(errands[i]) { continue }
      if not plan.situation.has_papers_for(errands[i], plan.errands) { continue }
      could_go_sooner = true
      expect step.used_on.last() is some(named) and errands[i].issue().has_expired(named)
      expect not plan.situation.works(errands)
    }

    expect step.is_held_back == could_go_sooner
  }
}

test "in any small country, an errand only waits if its paper would expire, and then says so" (
  sample: Sample,
) {
  expect_no_needless_wait(sample.situation())
}

test "in Rondavia, an errand only waits if its paper would expire, and then says so" (hire: Hire) {
  expect_no_needless_wait(hire.situation())
}

// The questions stop once her own papers will do, so an errand that has a choice may end up with
// others than those that it was planned with, and they may come sooner.
test "an errand with a choice of papers only waits if its own would expire, and then says so" (
  waits: [u8; 4],
  lasts: u8?,
  are_reversed: (Bool, Bool),
) {
  [tax, lease, card, visa] = waits.map(days => Int(days % 6)) else panic("there are four")
  var slots: List<List<Paper>> = [[:driving_license, :tax_number], [:lease, :residence_card]]
  if are_reversed.0 { slots[0].reverse() }
  if are_reversed.1 { slots[1].reverse() }
  expect_no_needless_wait(Situation {
    ways: [
      way(:tax_number, [], wait: tax + 1),
      way(:lease, [], wait: lease + 1),
      way(:bank_account, slots, lasts: lasts.map(days => days % 9 + 1)),
      way(:file, [[:tax_number], [:lease], [:residence_card], [:visa], [:bank_account]]),
    ],
    held: [
      Holding { paper: :residence_card, from: monday + card * 2 },
      Holding { paper: :visa, from: monday + visa * 3 },
    ],
    start: monday,
  })
}

test "in Rondavia, whoever gets no date is shown a knot of papers that she was asked about" (
  hire: Hire,
) {
  situation = hire.situation()
  done = interview(situation)
  expect done.advice is not :too_far
  :stuck(_, knots) = done.advice else return
  expect not knots.is_empty()
  for knot in knots {
    expect knot.papers().all(paper => done.asked.has(paper))
    expect situation.ways != all_ways or not knot.circles().is_empty()
  }
}

// The Migration Bureau first opens on Tuesday.
test "a visa is blamed from the day after it runs out, and the passport in her hand isn't" {
  situation = Situation { ..in_rondavia([]), held: [held(:passport), held(:visa, until: monday)] }
  :stuck(since, knots) = interview(situation).advice else panic("she's stuck")
  expect since == monday + 1 and knots.map(knot => knot.papers()) == [[:visa, :residence_card]]
}
