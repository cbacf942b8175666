part of advice

proof fn same_rules(told: Answers, ways: [Way], today: Day, known: Situation) {
  require known.start
    == if told.first_day is some(first) { max(today, first.day_number()) } else { today }
  require known.days_off == told.days_off
  require every way: Way {
    known.ways.has(way)
      == (ways.has(way)
        and not told.ruled_out.has(way.id)
        and not is_open_only_on_workdays(way.office, told.days_off))
  }

  require every paper: Paper {
    every day: Day {
      if day >= known.start {
        (any holding in known.held { holding.covers(paper, day) })
          == told.vouch_for(ways, paper, day)
      }
    }
  }

  claim every errands: List<Errand> {
    is_workable(known, errands) == keeps_the_rules(told, ways, today, errands)
  }

  prove every errand: Errand {
    known.allows(errand) == (can_go(told, ways, today, errand) and brings_separate_proofs(errand))
  }
}
