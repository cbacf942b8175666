import icons { Icon }
import ../guide
import ../rules/itinerary { Step, by_day }
import ../rules/ways { Way }
import ./paper_icon { PaperIcon }
import ./visit_dialog { VisitDialog }
import ./words { go_first, opening_days, short_day, validity, which_copy }

pub view Errands(steps: List<Step>) {
  var finishing: Way? = none

  <section class="errands" id="errands" tabindex="-1">
    <hgroup>
      <h2>"Your errands"</h2>
      <p class="screen-only">
        "Mark each one as you go. If you miss a day, come back: the plan is worked out again from today."
      </p>
    </hgroup>
    for day, steps_that_day in by_day(steps) {
      <div class="day">
        <h3>{short_day(day)}</h3>
        <div class="cards">
          // Another errand gets a new card, so the second half of a double click can't rule it out.
          for step in steps_that_day key (step.number, step.errand.way.id) {
            <StepCard step={step} on.done={@finishing = step.errand.way}/>
          }
        </div>
      </div>
    }
    if @finishing is some(way) {
      <VisitDialog key={way.id} way={way} on.close={@finishing = none}/>
    }
  </section>
}

view StepCard(step: Step, on.done) {
  way = step.errand.way

  <article class="sheet step" class.last={step.errand.finishes_file()}>
    <header>
      <PaperIcon paper={way.gives}/>
      <div>
        <h4>"{step.number}. {way.task}"</h4>
        <p class="muted office">"{way.office.name}, open {opening_days(way.office)}"</p>
      </div>
      if step.latest > step.errand.day {
        <p class="room">"Can wait until {short_day(step.latest)}"</p>
      } else if not step.errand.finishes_file() {
        <p class="room tight">"Keep to this day"</p>
      }
    </header>
    <dl>
      <dt>"Bring"</dt>
      <dd><Proofs step={step}/></dd>
      if not step.errand.finishes_file() {
        <dt>"Get"</dt>
        <dd class="outcome">
          <strong>{way.gives.title}</strong> ", {validity(way, step.errand.day)}"
        </dd>
      }
    </dl>
    if step.is_held_back and step.used_on.last() is some(last_use) {
      <p class="note">
        <Icon name={icons.hourglass}/>
        "Don't go sooner, or it will expire before you show it on {short_day(last_use)}."
      </p>
    }
    if step.comes_first_on(step.latest) {
      <p class="order">
        <Icon name={icons.list_ordered}/>
        if step.latest == step.errand.day {
          {go_first}
        } else {
          "If you wait until {short_day(step.latest)}, do this first, since you show it later that day."
        }
      </p>
    }
    if not step.errand.finishes_file() { <StepButtons step={step} on.done={on.done()}/> }
  </article>
}

view StepButtons(step: Step, on.done) {
  <footer class="screen-only">
    if guide.situation.start == guide.today and step.could_be_done(guide.situation, guide.today) {
      <button
        class="ghost small"
        aria-label="I've done this: errand {step.number}"
        on.click={on.done()}
      >
        <Icon name={icons.check}/> "I've done this"
      </button>
    }
    <button
      class="ghost small"
      aria-label="I can't do this: errand {step.number}"
      on.click={guide.rule_out(step.errand.way.id)}
    >
      <Icon name={icons.ban}/> "I can't do this"
    </button>
  </footer>
}

view Proofs(step: Step) {
  if step.proofs.is_empty() {
    "No papers"
  } else {
    <ul class="proofs">
      for i, it in step.proofs key i {
        <li>
          <small>{it.label}</small>
          <span>
            {it.holding.paper.title}
            if it.from_step is some(number) {
              <i>" (errand {number})"</i>
            } else if which_copy(it.holding, guide.situation.held) is some(words) {
              <i>" ({words})"</i>
            }
          </span>
        </li>
      }
    </ul>
  }
}
