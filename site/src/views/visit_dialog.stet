import widgets/dialog
import ../guide
import ../rules/answers { Date, Visit }
import ../rules/days { Day, date_of }
import ../rules/ways { Office, Way }
import ./words { opening_days }

// Asks when she ran an errand, since the wait for its paper began then.
pub view VisitDialog(way: Way, on.close) {
  var date: Date? = last_open_day(way.office, guide.today)
  live problem = if @date is some(went) {
    problem_with(way.office, went.day_number(), guide.today)
  } else {
    none
  }

  fn save() {
    went = @date else return
    if @problem is not none { return }
    guide.add_visit(way, went, false)
    on.close()
  }

  <dialog.Dialog aria-label={way.task} on.close={on.close()}>
    <form on.submit={save()}>
      <h2>{way.task}</h2>
      <label>"When did you go?" <input type="date" required value={edit @date}/></label>
      if @problem is some(text) { <p class="danger" role="alert">{text}</p> }
      <footer>
        <button type="button" class="ghost" on.click={on.close()}>"Cancel"</button>
        <button class="primary" disabled={@date is none or @problem is not none}>
          "Mark as done"
        </button>
      </footer>
    </form>
  </dialog.Dialog>
}

fn last_open_day(office: Office, today: Day) -> Date? {
  for day in reverse today - 6..=today {
    if office.is_open(day) { return Date.of(date_of(day)) }
  }

  none
}

fn problem_with(office: Office, day: Day, today: Day) -> Text? {
  if day > today { return "That day hasn't come yet." }
  if not office.is_open(day) { return "It's only open {opening_days(office)}." }
  none
}
