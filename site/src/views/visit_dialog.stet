import widgets/dialog
import ../guide
import ../rules/answers { Date }
import ../rules/days { Day, date_of }
import ../rules/days_off { DayOff }
import ../rules/doubts { Doubt, doubt_about }
import ../rules/rondavia { all_ways }
import ../rules/ways { Office, Way }
import ./words { any_of, day_off_name, holiday_name, listed, opening_days }

// Asks when she ran an errand, since the wait for its paper began then.
pub view VisitDialog(way: Way, on.close) {
  var date: Date? = last_open_day(way.office, guide.today)
  live problem = if @date is some(went) {
    problem_with(way.office, went.day_number(), guide.today)
  } else {
    none
  }

  // Changing the day clears this, so that each day gets a warning of its own.
  var was_refused = false

  // This isn't kept from the refusal, since another tab may change her answers while it's shown.
  live doubt = if @was_refused and @date is some(went) {
    doubt_about(guide.told, all_ways, way, went.day_number())
  } else {
    none
  }

  fn save(is_warned: Bool) {
    went = @date else return
    if @problem is not none { return }
    if guide.add_visit(way, went, is_warned) { on.close() } else { @was_refused = true }
  }

  <dialog.Dialog aria-label={way.task} on.close={on.close()}>
    <form on.submit={save(false)}>
      <h2>{way.task}</h2>
      <label>
        "When did you go?"
        <input type="date" required value={edit @date} on.input={@was_refused = false}/>
      </label>
      if @problem is some(text) { <p class="danger" role="alert">{text}</p> }
      if @doubt is some(doubt) { <Warning doubt={doubt} on.insist={save(true)}/> }
      <footer>
        <button type="button" class="ghost" on.click={on.close()}>"Cancel"</button>
        <button
          class="primary"
          disabled={@date is none or @problem is not none or @doubt is not none}
        >
          "Mark as done"
        </button>
      </footer>
    </form>
  </dialog.Dialog>
}

// Its button is a new control that doesn't submit the form or get the focus, so neither a double
// click nor a second Enter presses it.
view Warning(doubt: Doubt, on.insist) {
  <div class="doubt" role="alert" tabindex="-1" autofocus>
    <p><strong>"By your own answers, you couldn't have done this on that day."</strong></p>
    <ul>
      if doubt.is_ruled_out { <li>"You said that you can't do this errand."</li> }
      for entry in doubt.days_off key entry.order() {
        <li><b>{day_off_name(entry)}</b> ": {why_not(entry)}."</li>
      }
      for slot in doubt.missing key slot.label {
        <li><b>{slot.label}</b> ": you didn't have {any_of(slot.accepts)}."</li>
      }
      if not doubt.crowded.is_empty() {
        <li>
          <b>{listed(doubt.crowded.map(slot => slot.label), "and")}</b>
          ": each takes a separate paper, and you had too few."
        </li>
      }
    </ul>
    <p>"Check the errand and the day. If you did go then, the plan will count on it."</p>
    <button type="button" on.click={on.insist()}>"Mark it anyway"</button>
  </div>
}

table why_not(entry: DayOff) -> Str {
  :trip(_)    => "you were away"
  :workday(_) => "you could only go to the onboarding desk"
}

// Holidays can put it weeks back.
fn last_open_day(office: Office, today: Day) -> Date? {
  if office.open_on.is_empty() { return none }
  var day = today
  while not office.is_open(day) { day -= 1 }
  Date.of(date_of(day))
}

fn problem_with(office: Office, day: Day, today: Day) -> Text? {
  if day > today { return "That day hasn't come yet." }
  if office.shut_on.first_where(it => it.falls_on(day)) is some(holiday) {
    return "It's shut on {holiday_name(holiday)}, which is a holiday."
  }

  if not office.is_open(day) { return "It's only open {opening_days(office)}." }
  none
}
