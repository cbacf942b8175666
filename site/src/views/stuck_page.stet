// What she sees when no plan can finish her file. It explains why, and promises no date.
import browser
import icons { Icon }
import ../guide
import ../rules/copies { KnownCopy, copies_on }
import ../rules/days { Day }
import ../rules/days_off { is_open_only_on_workdays }
import ../rules/knots { Knot }
import ../rules/papers { Paper }
import ../rules/rondavia { all_ways }
import ../rules/verdict { Reason }
import ../rules/ways { Way }
import ./costs { LostDate }
import ./paper_icon { PaperIcon }
import ./reply_dialog { ReplyDialog }
import ./ring { Ring }
import ./words { any_of, circle_in_words, day_with_year, opening_days }

pub view StuckPage(reason: Reason, knots: List<Knot>) {
  var changing: Paper? = none
  live has_circle = knots.any(knot => not knot.circles().is_empty())

  <div class="chapters stuck">
    <NoDate
      headline={
        if @has_circle {
          "Your papers are waiting for each other."
        } else {
          "A paper that you need is out of reach."
        }
      }
      reason={reason}
    />
    for i, knot in knots key i { <KnotSheet knot={knot} on.change={@changing = value}/> }
    if @changing is some(paper) { <ReplyDialog paper={paper} on.close={@changing = none}/> }
  </div>
}

pub view TooFarPage(reason: Reason) {
  <div class="chapters stuck">
    <NoDate headline="Your file can't be finished within a year." reason={reason}/>
  </div>
}

table explanation(reason: Reason) -> Str {
  :days_off(_)    => "This guide finds no order of errands that keeps to your days off and finishes your file."
  :long_wait      => "This guide looks no further than that. Check the dates on the papers that are on their way."
  :maybe_days_off => "No order of errands keeps to your days off and finishes your file. Your days off may be why: without them, there would be more to ask you. You can change them in your folder."
  :papers         => "No order of errands can finish your file. Take this page to the onboarding desk, since it will take a paper from elsewhere, or an exception."
}

view NoDate(headline: Str, reason: Reason) {
  <section class="sheet verdict">
    <div>
      <p class="eyebrow">"No date can be promised"</p>
      <h1 id="headline" tabindex="-1">{headline}</h1>
      <p>{explanation(reason)}</p>
      if guide.has_first_day_passed {
        <p class="screen-only">
          "If you've run an errand that isn't in your folder, mark it there first."
        </p>
      }
      <div class="row screen-only">
        <button on.click={Window.print()}><Icon name={icons.printer}/> "Print"</button>
      </div>
    </div>
    <p class="stamp" aria-hidden="true">"File" <b>"On hold"</b></p>
  </section>
  if reason is :days_off(culprits) { <LostDate culprits={culprits}/> }
}

view KnotSheet(knot: Knot, on.change: Paper) {
  circles = knot.circles()

  <section class="sheet knot">
    if circles.first() is some(main) {
      <div class="named">
        <Ring papers={main}>"no way in"</Ring>
        <div class="stack">
          <h2>"An unbreakable circle"</h2>
          <p class="circle main">{circle_in_words(main)}</p>
          if circles.size > 1 {
            <h3 class="eyebrow">"Tied up with it"</h3>
          }
          for i, other in circles[1..] key i { <p class="circle">{circle_in_words(other)}</p> }
        </div>
      </div>
    } else {
      <h2>"A dead end"</h2>
    }
    <h3 class="eyebrow">"Why every door is shut"</h3>
    <ul>
      for paper in knot.papers() {
        <Blocked knot={knot} paper={paper} on.change={on.change(paper)}/>
      }
    </ul>
  </section>
}

view Blocked(knot: Knot, paper: Paper, on.change) {
  ways = all_ways.filter(way => way.gives == paper)

  <li class="blocked">
    <PaperIcon paper={paper}/>
    <div>
      <h4>{paper.title}</h4>
      for line in lapses(guide.told.copies_of(paper, all_ways), guide.today) {
        <p class="lapsed">{line}</p>
      }
      if ways.is_empty() { <p>"No office in Rondavia issues one."</p> }
      for way in ways { <ShutWay knot={knot} way={way}/> }
    </div>
    <button
      class="ghost small screen-only"
      aria-label="Change my answer about {paper.with_article()}"
      on.click={on.change()}
    >
      <Icon name={icons.pencil}/> <span class="wide-only">"Change"</span>
    </button>
  </li>
}

// Says of the copy in her hand, and of the one on its way, that it doesn't last.
fn lapses(held: [KnownCopy], today: Day) -> List<Text> {
  copies = copies_on(today, held)
  [copies.in_hand, copies.coming].filter_map(picked => {
    it = try picked
    last_day = day_with_year(try it.until)
    if it.has_expired(today) { return "Yours ran out on {last_day}." }
    subject = if it.due is some(due) and due > today and copies.in_hand is not none {
      "The one that arrives on {day_with_year(due)}"
    } else {
      "Yours"
    }

    "{subject} is only valid through {last_day}, which isn't long enough."
  })
}

fn why_shut(knot: Knot, way: Way) -> Text {
  "{way.task}: needs {knot.lacks(way).map(group => any_of(group)).join(", and also ")}."
}

view ShutWay(knot: Knot, way: Way) {
  if knot.ways.has(way) {
    <p>{why_shut(knot, way)}</p>
  }

  if is_open_only_on_workdays(way.office, guide.told.days_off) {
    <p>
      "{way.task}: the {way.office.name} is open only on your workdays ({opening_days(way.office)})."
    </p>
  }

  if guide.told.ruled_out.has(way.id) {
    <p>
      "{way.task}: you ruled this out. "
      <button
        class="link screen-only"
        aria-label="Allow it again: {way.task}"
        on.click={guide.allow(way.id)}
      >
        "Allow it again"
      </button>
    </p>
  }
}
