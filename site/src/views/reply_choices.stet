import icons { Icon }
import widgets/shortcuts
import ../guide
import ../rules/answers { Dates, Reply }
import ../rules/copies { Copies, KnownCopy, copies_if_late, copies_on }
import ../rules/days { Day }
import ../rules/papers { Paper }
import ../rules/rondavia { all_ways }
import ./dates_form { DatesForm }
import ./words { day_with_year, listed, short_day }

type Choice = yes | no | coming | late

// Takes her answer about one paper. `children` are the question's words, which hear the keys too.
pub view ReplyChoices(paper: Paper, children: view(), on.reply: Reply) {
  // A choice that's waiting for its dates.
  var pending: Choice? = none
  var listener = shortcuts.Listener()
  live held = guide.told.copies_of(paper, all_ways)
  live if_late = if paper.can_expire { copies_if_late(guide.today, @held) } else { none }
  live commands = [
    shortcuts.Command { id: Choice.yes, label: "Yes", keys: "y" },
    shortcuts.Command { id: Choice.no, label: "No", keys: "n" },
  ]

  fn choose(choice: Choice) {
    match choice {
      :no => on.reply(Reply { paper })
      :yes if not paper.can_expire => on.reply(Reply { paper, dates: Dates {} })
      :yes | :coming | :late => @pending = choice
    }
  }

  <div
    class="reply"
    on.keydown={
      if @pending is not none or event.repeat { return }
      if @listener.press(event, @commands) is some(choice) { choose(choice) }
    }
  >
    children()
    <ReplacedVisits paper={paper}/>
    if @pending is some(choice) {
      if choice == :coming {
        <MayBeLate it={@if_late?.coming} on.late={choose(:late)}/>
      }
      <DatesForm
        key={choice}
        paper={paper}
        given={
          if choice == :late and @if_late is some(copies) {
            copies
          } else {
            starting_copies(paper, @held, guide.today)
          }
        }
        is_coming={choice != :yes}
        on.save={on.reply(value)}
      >
        <button type="button" class="ghost" on.click={@pending = none}>"Back"</button>
      </DatesForm>
    } else {
      <div class="choices">
        <button aria-label="Yes" aria-keyshortcuts="y" on.click={choose(:yes)}>
          <Icon name={icons.check}/> "Yes" <kbd>"Y"</kbd>
        </button>
        <button aria-label="No" aria-keyshortcuts="n" on.click={choose(:no)}>
          <Icon name={icons.x}/> "No" <kbd>"N"</kbd>
        </button>
        <button on.click={choose(:coming)}><Icon name={icons.hourglass}/> "It's on its way"</button>
      </div>
      <MayBeLate it={@if_late?.coming} on.late={choose(:late)}/>
    }
  </div>
}

// A paper that can't expire has just one copy, and its form only asks when that arrives.
fn starting_copies(paper: Paper, held: [KnownCopy], today: Day) -> Copies {
  if paper.can_expire { return copies_on(today, held) }
  Copies { coming: held.filter(it => it.due is not none).min_by(it => it.order()) }
}

// "It's on its way" adds a copy to the one in her hand, so this is how she takes that one back.
view MayBeLate(it: KnownCopy?, on.late) {
  held = it else return

  <p class="muted">
    if held.due is some(due) {
      "One was due on {day_with_year(due)}, so it counts as in your hand. "
    } else {
      "You said that you have one in hand. "
    }
    <button class="link" on.click={on.late()}>"That one hasn't come yet"</button>
  </p>
}

view ReplacedVisits(paper: Paper) {
  errands = guide.told.visits
    .filter(visit => visit.was_for(paper, all_ways))
    .filter_map(visit => "{(try visit.way(all_ways)).task} on {short_day(visit.date.day_number())}")

  if not errands.is_empty() {
    <p class="danger">
      "Your answer will replace what you marked as done: {listed(errands, "and")}."
    </p>
  }
}
