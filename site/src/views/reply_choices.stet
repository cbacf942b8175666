import icons { Icon }
import widgets/shortcuts
import ../guide
import ../rules/answers { Dates, Reply, long_ago }
import ../rules/copies { Copies, copies_on }
import ../rules/days { Day }
import ../rules/papers { Paper }
import ../rules/rondavia { all_ways }
import ../rules/ways { Holding }
import ./dates_form { DatesForm }
import ./words { listed, short_day }

type Choice = yes | no | coming

// Takes her answer about one paper. `children` are the question's words, which hear the keys too.
pub view ReplyChoices(paper: Paper, children: view(), on.reply: Reply) {
  // A choice that's waiting for its dates.
  var pending: Choice? = none
  var listener = shortcuts.Listener()
  live commands = [
    shortcuts.Command { id: Choice.yes, label: "Yes", keys: "y" },
    shortcuts.Command { id: Choice.no, label: "No", keys: "n" },
  ]

  fn choose(choice: Choice) {
    match choice {
      :no => on.reply(Reply { paper })
      :yes if not paper.can_expire => on.reply(Reply { paper, dates: Dates {} })
      :yes | :coming => @pending = choice
    }
  }

  <div
    class="reply"
    on.keydown={
      if @pending is not none or event.repeat { return }
      if @listener.press(event, @commands) is some(choice) { choose(choice) }
    }
  >
    children()
    <ReplacedVisits paper={paper}/>
    if @pending is some(choice) {
      <DatesForm
        paper={paper}
        given={starting_copies(paper, guide.told.copies_of(paper, all_ways), guide.today)}
        is_coming={choice == :coming}
        on.save={on.reply(value)}
      >
        <button type="button" class="ghost" on.click={@pending = none}>"Back"</button>
      </DatesForm>
    } else {
      <div class="choices">
        <button aria-label="Yes" aria-keyshortcuts="y" on.click={choose(:yes)}>
          <Icon name={icons.check}/> "Yes" <kbd>"Y"</kbd>
        </button>
        <button aria-label="No" aria-keyshortcuts="n" on.click={choose(:no)}>
          <Icon name={icons.x}/> "No" <kbd>"N"</kbd>
        </button>
        <button on.click={choose(:coming)}><Icon name={icons.hourglass}/> "It's on its way"</button>
      </div>
    }
  </div>
}

// A paper that can't expire has just one copy, and its form only asks when that arrives.
fn starting_copies(paper: Paper, held: [Holding], today: Day) -> Copies {
  if paper.can_expire { return copies_on(today, held) }
  Copies { coming: held.filter(it => it.from != long_ago).min_by(it => it.from) }
}

view ReplacedVisits(paper: Paper) {
  errands = guide.told.visits
    .filter(visit => visit.was_for(paper, all_ways))
    .filter_map(visit => "{(try visit.way(all_ways)).task} on {short_day(visit.date.day_number())}")

  if not errands.is_empty() {
    <p class="danger">
      "Your answer will replace what you marked as done: {listed(errands, "and")}."
    </p>
  }
}
