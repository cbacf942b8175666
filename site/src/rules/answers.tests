import ../visitor { march }
import ./plan { quickest }
import ./rondavia { all_ways }

test "her answers become holdings with the same dates" {
  answers = Answers {
    first_day: march(8),
    replies: [
      Reply { paper: :passport, dates: Dates { expires: march(20) } },
      Reply { paper: :lease },
      Reply { paper: :tax_number, dates: Dates { arrives: march(12) } },
    ],
  }

  expect answers.situation([], march(1).day_number()).held == [
    Holding { paper: :passport, from: march(8).day_number(), until: march(20).day_number() },
    Holding { paper: :tax_number, from: march(12).day_number() },
  ]
  expect answers.unasked().size == 15 and not answers.unasked().has(:lease)
}

test "each of two copies is counted on its own days, and neither is in the gap between them" {
  reply = Reply {
    paper: :passport,
    dates: Dates { expires: march(10) },
    renewal: Dates { arrives: march(15), expires: march(20) },
  }

  day = each(1..=31)
  situation = Answers { replies: [reply] }.situation([], march(1).day_number())
  expect situation.will_have([], :passport, march(day).day_number()) == (day is 1..=10 | 15..=20)
}

test "she starts on her first day, or today if that has passed" {
  answers = Answers { first_day: march(8) }
  expect answers.start(march(1).day_number()) == march(8).day_number()
  expect answers.start(march(9).day_number()) == march(9).day_number()
}

test "a second reply about a paper replaces the first, and comes last" {
  var answers = Answers {}
  answers.record(Reply { paper: :lease, dates: Dates {} }, all_ways)
  answers.record(Reply { paper: :visa }, all_ways)
  answers.record(Reply { paper: :lease }, all_ways)
  expect answers.replies == [Reply { paper: :visa }, Reply { paper: :lease }]
}

test "answers are read back as they were saved" (answers: Answers) {
  expect json.try_decode<Answers>(json.encode(answers)) == answers
}

test "someone who keeps to her plan keeps her finishing day" (first_day: u8, visa_days: u8) {
  start = march(1).day_number() + first_day
  var answers = Answers {
    replies: [
      Reply { paper: :passport, dates: Dates {} },
      Reply {
        paper: :visa,
        dates: Dates { expires: time.Date.from_day_number(start + visa_days) },
      },
    ],
  }

  :planned(plan) = quickest(answers.situation(all_ways, start)) else return
  for errand in plan.errands {
    expect quickest(answers.situation(all_ways, errand.day)) is :planned(rest)
      and rest.finish == plan.finish
    answers.visits.push(Visit {
      way_id: errand.way.id,
      date: time.Date.from_day_number(errand.day),
    })
  }
}
