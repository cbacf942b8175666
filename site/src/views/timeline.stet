import ../rules/days { Day }
import ../rules/itinerary { Step }
import ../rules/lanes { Band, BandKind, Lane, bands_of, lanes_of, marked_mondays }
import ../rules/plan { Plan }
import ../rules/rondavia { holidays }
import ../rules/ways { Holding }
import ./words { day_with_year, listed, month_and_day, which_copy }

// The days that the chart covers, including both ends.
data Scale { first: Day, last: Day }

// How far along the chart a day begins, in percent. Days outside it are drawn at its edges.
fn Scale.at(self, day: Day) -> F64 {
  (F64(day.clamp(@first, @last + 1) - @first) * 100.0 / F64(@last + 1 - @first)).round_to(2)
}

fn Scale.middle_of(self, day: Day) -> F64 { ((@at(day) + @at(day + 1)) / 2.0).round_to(2) }

pub view Timeline(plan: Plan, steps: List<Step>) {
  scale = Scale { first: plan.situation.start, last: plan.finish }
  rows = lanes_of(plan, steps)
  bands = bands_of(plan.situation.days_off, holidays, scale.first, scale.last)

  if rows.is_empty() { return }

  <section class="timeline">
    <h2>"Waiting and expiring"</h2>
    <div class="sheet">
      <div class="chart">
        <div class="calendar" aria-hidden="true">
          for band in bands key (band.kind, band.first) {
            <span
              class="{band.kind.name}"
              style.left="{scale.at(band.first)}%"
              style.right="{(100.0 - scale.at(band.last + 1)).round_to(2)}%"
            ></span>
          }
          for monday in marked_mondays(scale.first, scale.last) {
            <span
              class="tick"
              class.late={scale.at(monday) > 85.0}
              style.left="{scale.at(monday)}%"
            >
              {month_and_day(monday)}
            </span>
          }
          <span class="finish" style.left="{scale.at(scale.last)}%"></span>
        </div>
        for i, lane in rows key i {
          <LaneRow lane={lane} scale={scale} held={plan.situation.held}/>
        }
      </div>
      <Legend bands={bands}/>
    </div>
  </section>
}

view LaneRow(lane: Lane, scale: Scale, held: List<Holding>) {
  holding = lane.holding
  applied = lane.applied_on else scale.first
  end = (holding.until else scale.last) + 1

  <p class="name">
    <small>
      if lane.step_number is some(number) { "{number}" } else { "–" }
    </small>
    <span>
      {holding.paper.title}
      if lane.step_number is none and which_copy(holding, held) is some(words) {
        <i>" ({words})"</i>
      }
    </span>
  </p>
  <div class="lane" role="img" aria-label={story(lane)} data-tip={story(lane)}>
    if holding.from > applied {
      <span
        class="waiting"
        style.left="{scale.at(applied)}%"
        style.right="{(100.0 - scale.at(holding.from)).round_to(2)}%"
      ></span>
    }
    <span
      class="valid"
      class.expires={holding.has_expired(scale.last + 1)}
      style.left="{scale.at(holding.from)}%"
      style.right="{(100.0 - scale.at(end)).round_to(2)}%"
    ></span>
    for i, day in lane.used_on key i {
      <span class="shown" style.left="{scale.middle_of(day)}%"></span>
    }
  </div>
}

fn story(lane: Lane) -> Text {
  holding = lane.holding
  until = if holding.until is some(last) { " through {day_with_year(last)}" } else { "" }
  shown = listed(Set.of(lane.used_on).keys().map(month_and_day), "and")
  "{holding.paper.title}: in hand from {month_and_day(holding.from)}{until}, and shown on {shown}."
}

view Legend(bands: List<Band>) {
  <ul class="legend">
    <li><i class="waiting"></i> "Waiting for it"</li>
    <li><i class="valid"></i> "In hand"</li>
    <li><i class="shown"></i> "Shown at an office"</li>
    <li><i class="valid expires"></i> "Expires"</li>
    <li><i class="finish"></i> "File finished"</li>
    for kind in BandKind.all {
      marked = bands.filter(band => band.kind == kind)
      if marked.is_empty() { continue }
      <li><i class="{kind.name}" role="img" aria-label={days_of(marked)}></i> {kind.title}</li>
    }
  </ul>
}

fn days_of(bands: [Band]) -> Text {
  listed(
    bands.map(band => {
      first = month_and_day(band.first)
      if band.first == band.last { first } else { "{first} to {month_and_day(band.last)}" }
    }),
    "and",
  )
}
