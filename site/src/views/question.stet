import icons { Icon }
import ../guide
import ../rules/answers { Dates, Reply }
import ../rules/interview { Demand, Question }
import ../rules/papers { Paper }
import ./dates_form { DatesForm }
import ./paper_icon { PaperIcon }
import ./words { any_of, description }

pub view QuestionCard(question: Question) {
  <section class="question">
    <div class="sheet asking">
      <p class="eyebrow">"Question {guide.told.replies.size + 1}"</p>
      <header>
        <PaperIcon paper={question.paper}/>
        <div>
          <h1 id="headline" tabindex="-1">"Do you have {question.paper.with_article()}?"</h1>
          <p class="muted">{description(question.paper)}</p>
        </div>
      </header>
      <ReplyChoices paper={question.paper} on.reply={guide.record(value)}/>
    </div>
    <Trail demands={question.trail}/>
    if not guide.told.replies.is_empty() {
      <button class="ghost back" on.click={guide.take_back_last_reply()}>
        <Icon name={icons.arrow_left}/> "Take back my last answer"
      </button>
    }
  </section>
}

type Stage = choosing | holding | coming

pub view ReplyChoices(paper: Paper, given: Dates = Dates {}, on.reply: Reply) {
  var stage = Stage.choosing

  fn say_yes() {
    if paper.can_expire { @stage = :holding } else { on.reply(Reply { paper, dates: Dates {} }) }
  }

  if @stage == :choosing {
    <div class="choices">
      <button on.click={say_yes()}>
        <Icon name={icons.check}/> "Yes"
      </button>
      <button on.click={on.reply(Reply { paper })}>
        <Icon name={icons.x}/> "No"
      </button>
      <button on.click={@stage = :coming}>
        <Icon name={icons.hourglass}/> "It's on its way"
      </button>
    </div>
  } else {
    <DatesForm
      paper={paper}
      given={given}
      is_coming={@stage == :coming}
      on.save={on.reply(Reply { paper, dates: value })}
    >
      <button type="button" class="ghost" on.click={@stage = :choosing}>"Back"</button>
    </DatesForm>
  }
}

// The branch of the requirements that led to this question.
view Trail(demands: List<Demand>) {
  <div class="trail">
    <h2 class="eyebrow">"Why this matters"</h2>
    <ol>
      for i, demand in demands key i {
        <li>
          <PaperIcon paper={demand.way.gives}/>
          <p>
            <strong>{demand.way.task}</strong>
            <span>"{demand.way.office.name} asks for {any_of(demand.slot.accepts)}."</span>
          </p>
        </li>
      }
    </ol>
  </div>
}
