import widgets/dialog
import ../guide
import ../rules/answers { Date }
import ../rules/days { Weekday }
import ../rules/days_off { DayOff, Trip }

pub view ChangeDayOffDialog(entry: DayOff, on.close) {
  match entry {
    :trip(trip) => <TripDialog given={trip} on.close={on.close()}/>
    :workday(day) => <WorkdayDialog given={day} on.close={on.close()}/>
  }
}

// `given` is the trip to correct, or none for a new one.
pub view TripDialog(given: Trip?, on.close) {
  var first: Date? = given?.first
  var last: Date? = given?.last
  live is_backward = @first is some(from) and @last is some(until) and until < from

  <DayOffDialog
    title={if given is none { "Add a trip" } else { "Change this trip" }}
    entry={trip_between(@first, @last)}
    replacing={given.map(trip => DayOff.trip(trip))}
    on.close={on.close()}
  >
    <p class="muted">"You'll run no errand from its first day through its last."</p>
    <label>"First day away" <input type="date" required value={edit @first}/></label>
    <label>"Last day away" <input type="date" required value={edit @last}/></label>
    if @is_backward {
      <p class="danger" role="alert">"A trip can't end before it begins."</p>
    }
  </DayOffDialog>
}

fn trip_between(from: Date?, until: Date?) -> DayOff? {
  (first, last) = (try from, try until)
  if last < first { return none }
  :trip(Trip { first, last })
}

pub view WorkdayDialog(given: Weekday?, on.close) {
  var day: Weekday = given else first_free_weekday(guide.told.days_off)

  <DayOffDialog
    title={if given is none { "Add a workday" } else { "Change this workday" }}
    entry={DayOff.workday(@day)}
    replacing={given.map(worked => DayOff.workday(worked))}
    on.close={on.close()}
  >
    <p class="muted">"On that day of every week, you'll go only to the onboarding desk."</p>
    <label>
      "Day of the week"
      <select value={edit @day}>
        for choice in Weekday.all { <option value={choice.name}>{choice.title}</option> }
      </select>
    </label>
  </DayOffDialog>
}

fn first_free_weekday(days_off: [DayOff]) -> Weekday {
  Weekday.all.first_where(day => not days_off.has(:workday(day))) else :monday
}

// `entry` is none until the fields, which are the `children`, make one.
view DayOffDialog(title: Str, entry: DayOff?, replacing: DayOff?, children: view(), on.close) {
  fn save() {
    guide.save_day_off(entry else return, replacing)
    on.close()
  }

  <dialog.Dialog aria-label={title} on.close={on.close()}>
    <form on.submit={save()}>
      <h2>{title}</h2>
      children()
      <footer>
        <button type="button" class="ghost" on.click={on.close()}>"Cancel"</button>
        <button class="primary" disabled={entry is none}>"Save"</button>
      </footer>
    </form>
  </dialog.Dialog>
}
