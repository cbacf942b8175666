import browser
import icons { Icon }
import ../rules/costs as cost_rules { Cost }
import ../rules/detours { find_detours }
import ../rules/itinerary { steps_of }
import ../rules/plan { Plan }
import ../rules/rondavia { all_ways }
import ./broken_circles { BrokenCircles }
import ./calendar_file { calendar_file }
import ./costs { LostDays }
import ./errands { Errands }
import ./timeline { Timeline }
import ./words { full_day, month_and_day, short_day }

pub view PlanPage(plan: Plan, cost: Cost?) {
  live steps = steps_of(plan)

  <div class="chapters">
    <section class="sheet verdict">
      <div>
        <p class="eyebrow">"The earliest your file can be finished"</p>
        <h1 id="headline" tabindex="-1">{full_day(plan.finish)}</h1>
        <p class="summary">{summary(plan)}</p>
        <p class="muted screen-only">
          "Away or at work on some days? "
          <button
            class="link"
            on.click={
              Window.focus("days-off")
              Window.scroll_to("days-off")
            }
          >
            "Put your days off in your folder"
          </button>
        </p>
        <div class="row screen-only">
          <button
            class="primary"
            on.click={
              Window.focus("errands")
              Window.scroll_to("errands")
            }
          >
            <Icon name={icons.list_checks}/> "See the errands"
          </button>
          <button
            on.click={Files.download(File([calendar_file(@steps, Clock.now())], "errands.ics"))}
          >
            <Icon name={icons.calendar_plus}/> "Add to calendar"
          </button>
          <button on.click={Window.print()}><Icon name={icons.printer}/> "Print"</button>
        </div>
      </div>
      <p class="stamp" aria-hidden="true">
        "Ready by" <b>{month_and_day(plan.finish)}</b>
      </p>
    </section>
    if cost is some(it) { <LostDays cost={it} finish={plan.finish}/> }
    <Timeline plan={plan} steps={@steps}/>
    <BrokenCircles found={find_detours(plan, all_ways)}/>
    <Errands steps={@steps}/>
  </div>
}

fn summary(plan: Plan) -> Text {
  errands = plan.errands.size.with_noun("errand", "errands")
  days = plan.finish - plan.situation.start
  if days == 0 { return "{errands}, on the day you start." }
  "{errands}, ending {days.with_noun("day", "days")} after you start on {short_day(plan.situation.start)}. No other order is quicker."
}
