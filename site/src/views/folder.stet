// All that she has told the page, where she can change any of it.
import icons { Icon }
import widgets/menus
import ../guide
import ../rules/answers { Date, Dates }
import ../rules/days { Day }
import ../rules/days_off { DayOff }
import ../rules/papers { Paper }
import ../rules/rondavia { all_ways }
import ../rules/ways { Way }
import ./day_off_dialog { ChangeDayOffDialog, TripDialog, WorkdayDialog }
import ./paper_icon { PaperIcon }
import ./reply_dialog { ReplyDialog }
import ./visit_dialog { VisitDialog }
import ./words { day_off_name, day_with_year, validity }

pub view Folder() {
  var changing: Paper? = none
  live missing = guide.told.replies
    .map(reply => reply.paper)
    .filter(paper => not guide.situation.held.any(holding => holding.paper == paper))
  live unasked = guide.told.unasked()

  <aside class="folder screen-only" aria-label="Your folder" tabindex="-1">
    <h2>"Your folder"</h2>
    <FirstDay key={guide.told.first_day}/>
    <section>
      <h3 class="eyebrow">"You hold"</h3>
      if guide.told.replies.all(reply => reply.dates is none) {
        <p class="muted">"Nothing so far."</p>
      }
      for reply in guide.told.replies {
        dates = reply.dates else continue
        <button
          class="plain held"
          aria-label="Change {reply.paper.noun()}"
          on.click={@changing = reply.paper}
        >
          <PaperIcon paper={reply.paper}/>
          <span>
            <b>{reply.paper.title}</b> <small>{standing(dates, guide.today)}</small>
            if reply.renewal is some(renewal) {
              <small>"New one: {standing(renewal, guide.today)}"</small>
            }
          </span>
          <Icon name={icons.pencil}/>
        </button>
      }
    </section>
    <DaysOff/>
    <Visits on.change={@changing = value}/>
    if guide.verdict is not :ask(_) and guide.situation.start == guide.today { <AnotherVisit/> }
    <RuledOut/>
    <Tags title="You don't have" papers={@missing} on.pick={@changing = value}/>
    if guide.verdict is not :ask(_) {
      <Tags title="No need to ask" papers={@unasked} on.pick={@changing = value}/>
    }
    if @changing is some(paper) { <ReplyDialog paper={paper} on.close={@changing = none}/> }
  </aside>
}

// The rest of the folder isn't printed.
pub view PrintedDaysOff() {
  if not guide.told.days_off.is_empty() {
    <section class="printed">
      <h2>"Your days off"</h2>
      <ul>
        for entry in guide.told.days_off key entry.order() { <li>{day_off_name(entry)}</li> }
      </ul>
    </section>
  }
}

// The date is only taken on request, since each half-typed one would bring a new plan.
view FirstDay() {
  var day: Date? = guide.told.first_day

  <form on.submit={if @day is some(chosen) { guide.set_first_day(chosen) }}>
    <label>"First day" <input type="date" required value={edit @day}/></label>
    if @day != guide.told.first_day { <button class="primary">"Set"</button> }
  </form>
  if guide.has_first_day_passed {
    <p class="muted">
      "That day has passed, so errands start from today. Mark any that you've done."
    </p>
  }
}

type DayOffTask = add_trip | add_workday | change(DayOff)

view DaysOff() {
  var opened: DayOffTask? = none

  <section class="days-off" id="days-off" tabindex="-1" aria-label="Your days off">
    <h3 class="eyebrow">"Your days off"</h3>
    if guide.told.days_off.is_empty() { <p class="muted">"None so far."</p> }
    for entry in guide.told.days_off key entry.order() {
      name = day_off_name(entry)
      <p class="entry">
        <span>{name}</span>
        <button class="link" aria-label="Change: {name}" on.click={@opened = :change(entry)}>
          "Change"
        </button>
        <button class="link" aria-label="Remove: {name}" on.click={guide.remove_day_off(entry)}>
          "Remove"
        </button>
      </p>
    }
    <div class="adders">
      <button class="small" on.click={@opened = :add_trip}>"Add a trip"</button>
      <button class="small" on.click={@opened = :add_workday}>"Add a workday"</button>
    </div>
  </section>
  match @opened {
    some(:add_trip) => <TripDialog given={none} on.close={@opened = none}/>
    some(:add_workday) => <WorkdayDialog given={none} on.close={@opened = none}/>
    some(:change(entry)) => <ChangeDayOffDialog entry={entry} on.close={@opened = none}/>
    none => {}
  }
}

view Visits(on.change: Paper) {
  if not guide.told.visits.is_empty() {
    <section>
      <h3 class="eyebrow">"You've done"</h3>
      for visit in guide.told.visits key (visit.way_id, visit.date) {
        way = visit.way(all_ways) else continue
        <p class="entry">
          <span class="visit">
            {way.task} <small>"{way.gives.title}, {validity(way, visit.date.day_number())}"</small>
          </span>
          <button
            class="link"
            aria-label="Change: {way.task}, {visit.date}"
            on.click={on.change(way.gives)}
          >
            "Change"
          </button>
          <button
            class="link"
            aria-label="Undo: {way.task}, {visit.date}"
            on.click={guide.remove_visit(visit)}
          >
            "Undo"
          </button>
        </p>
      }
    </section>
  }
}

// An errand that she has run may have no card. The plan starts afresh each day, and may take
// another way, or find none because a paper that she showed has run out since.
view AnotherVisit() {
  var finishing: Way? = none

  <menus.Menu class="small">
    view label() { <Icon name={icons.check}/> "I've done another errand" }
    for way in all_ways.filter(way => way.gives != :file).sorted_by(way => way.task) {
      <menus.MenuItem on.click={@finishing = way}>{way.task}</menus.MenuItem>
    }
  </menus.Menu>
  if @finishing is some(way) {
    <VisitDialog key={way.id} way={way} on.close={@finishing = none}/>
  }
}

view RuledOut() {
  ways = all_ways.filter(way => guide.told.ruled_out.has(way.id))

  if not ways.is_empty() {
    <section>
      <h3 class="eyebrow">"You can't"</h3>
      for way in ways {
        <p class="entry">
          <span>{way.task}</span>
          <button class="link" aria-label="Allow: {way.task}" on.click={guide.allow(way.id)}>
            "Allow"
          </button>
        </p>
      }
    </section>
  }
}

view Tags(title: Str, papers: List<Paper>, on.pick: Paper) {
  if not papers.is_empty() {
    <section>
      <h3 class="eyebrow">{title}</h3>
      <div class="tags">
        for paper in papers {
          <button class="plain" aria-label="Change {paper.noun()}" on.click={on.pick(paper)}>
            {paper.title}
          </button>
        }
      </div>
    </section>
  }
}

fn standing(dates: Dates, today: Day) -> Text {
  until = dates.expires?.day_number()
  if until is some(last) and last < today { return "Ran out on {day_with_year(last)}" }
  if dates.arrives?.day_number() is some(first) and first > today {
    return "Arrives on {day_with_year(first)}"
  }

  if until is some(last) { "Valid through {day_with_year(last)}" } else { "Doesn't expire" }
}
