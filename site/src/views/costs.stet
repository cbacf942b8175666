// What her days off cost her, if anything.
import browser
import ../guide
import ../rules/costs { Cost, Culprit }
import ../rules/days { Day }
import ../rules/days_off { DayOff }
import ./day_off_dialog { ChangeDayOffDialog }
import ./words { day_off_name, full_day }

// `finish` is her real date.
pub view LostDays(cost: Cost, finish: Day) {
  <section class="sheet cost">
    <h2>"Your days off cost you {days_between(cost.date, finish)}"</h2>
    <p class="what-if">
      "With no trips or workdays, you could finish on {full_day(cost.date)}. That isn't your date "
      "as long as you keep them."
    </p>
    if cost.culprits.is_empty() {
      <p>"Removing just one of them wouldn't bring your date forward."</p>
    }
    <Culprits culprits={cost.culprits} finish={finish}/>
  </section>
}

// She has no date, so this mustn't show one.
pub view LostDate(culprits: List<Culprit>) {
  <section class="sheet cost">
    <h2>"Your days off are why"</h2>
    <p>"With no trips or workdays, you'd have a date."</p>
    if culprits.is_empty() {
      <p>"Removing just one of them wouldn't get you one. You can change them in your folder."</p>
    }
    <Culprits culprits={culprits} finish={none}/>
  </section>
}

fn days_between(sooner: Day, later: Day) -> Text { (later - sooner).with_noun("day", "days") }

view Culprits(culprits: List<Culprit>, finish: Day?) {
  var changing: DayOff? = none

  if not culprits.is_empty() {
    <ul>
      for culprit in culprits key culprit.entry.order() {
        name = day_off_name(culprit.entry)
        <li>
          <p class="culprit">
            <b>{name}</b>
            if finish is some(day) {
              ": removing this alone would bring your date forward by {days_between(culprit.date, day)}."
            } else {
              ": removing this alone would get you a date."
            }
          </p>
          <button
            class="link screen-only"
            aria-label="Change this: {name}"
            on.click={@changing = culprit.entry}
          >
            "Change"
          </button>
          <button
            class="link screen-only"
            aria-label="Remove this: {name}"
            on.click={
              guide.remove_day_off(culprit.entry)
              Window.focus("headline")
            }
          >
            "Remove"
          </button>
        </li>
      }
    </ul>
  }
  if @changing is some(entry) {
    <ChangeDayOffDialog
      entry={entry}
      on.close={
        @changing = none
        Window.focus("headline")
      }
    />
  }
}
