import ./errands { Situation }
import ./plan { quickest }
import ./samples { Hire, Sample, held, monday, tidy_plan, way }

fn tidy_steps(situation: Situation) -> List<Step> { steps_of(tidy_plan(situation) else return []) }

test "a step can wait until its paper would come late, or one that it brings expires" {
  steps = tidy_steps(Situation {
    ways: [
      way(:photos, [], wait: 2, open_on: [:monday, :thursday]),
      way(:medical, [], lasts: 3),
      way(:lease, [[:visa]]),
      way(:tax_number, [], wait: 9),
      way(:file, [[:photos], [:medical], [:lease], [:tax_number]]),
    ],
    held: [held(:visa, until: monday + 4)],
    start: monday,
  })

  expect steps.map(step => (step.errand.way.gives, step.latest - monday, step.is_held_back)) == [
    (:photos, 7, false), (:lease, 4, false), (:tax_number, 0, false), (:medical, 8, true),
    (:file, 9, false),
  ]
  expect steps[1].proofs[0].from_step is none
  expect steps[4].proofs.map(it => it.from_step else 0) == [1, 4, 2, 3]
}

test "an instant step can wait until the day that its paper is shown, if its office is open" {
  steps = tidy_steps(Situation {
    ways: [
      way(:contract, [], wait: 0),
      way(:photos, [], wait: 0, open_on: [:monday, :wednesday]),
      way(:lease, [], wait: 3),
      way(:file, [[:contract], [:photos], [:lease]]),
    ],
    held: [],
    start: monday,
  })

  expect steps.map(step => (step.latest - monday, step.comes_first_on(step.latest)))
    == [(3, true), (2, false), (0, false), (3, false)]
}

test "the last visit to the desk isn't put off, even if a later errand shows the file" {
  after = way(:lease, [[:file]])
  situation = Situation { ways: [way(:file, []), after], held: [], start: monday }
  :planned(found) = quickest(situation) else panic("there's a plan")
  var plan = found
  expect plan.adopt(copy plan.errands + [Errand { way: after, day: monday + 5, brings: [:file] }])
  expect steps_of(plan).map(step => step.latest - monday) == [0, 5]
}

test "any of the steps can be put off together" (sample: Sample, is_put_off: [Bool; 8]) {
  situation = sample.situation()
  expect situation.works(tidy_steps(situation).map(step => {
    Errand {
      ..step.errand,
      day: if is_put_off[step.number % 8] { step.latest } else { step.errand.day },
    }
  }))
}

test "in Rondavia, every step can be put off at once, and every paper is used" (hire: Hire) {
  situation = hire.situation()
  steps = tidy_steps(situation)
  expect situation.works(steps.map(step => Errand { ..step.errand, day: step.latest }))
  expect steps.all(step => step.errand.finishes_file() or not step.used_on.is_empty())
}
