import icons { Icon }
import ../guide
import ../rules/interview { Demand, Question }
import ./paper_icon { PaperIcon }
import ./reply_choices { ReplyChoices }
import ./words { any_of, description }

pub view QuestionCard(question: Question) {
  asked = guide.told.replies.size

  <section class="question">
    <div class="sheet asking">
      <p class="eyebrow">"Question {asked + 1} of {asked + guide.told.unasked().size} at most"</p>
      <ReplyChoices paper={question.paper} on.reply={guide.record(value)}>
        <header>
          <PaperIcon paper={question.paper}/>
          <div>
            <h1 id="headline" tabindex="-1">"Do you have {question.paper.with_article()}?"</h1>
            <p class="muted">{description(question.paper)}</p>
          </div>
        </header>
      </ReplyChoices>
    </div>
    <Trail demands={question.trail}/>
    if asked > 0 {
      <button class="ghost back" on.click={guide.take_back_last_reply()}>
        <Icon name={icons.arrow_left}/> "Take back my last answer"
      </button>
    }
  </section>
}

// The branch of the requirements that led to this question.
view Trail(demands: List<Demand>) {
  <div class="trail">
    <h2 class="eyebrow">"Why this matters"</h2>
    <ol>
      for i, demand in demands key i {
        <li>
          <PaperIcon paper={demand.way.gives}/>
          <p>
            <strong>{demand.way.task}</strong>
            <span>"That takes {any_of(demand.slot.accepts)}."</span>
          </p>
        </li>
      }
    </ol>
  </div>
}
