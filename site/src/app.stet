import icons { Icon }
import widgets/tabs
import widgets/toasts
import widgets/tooltips
import ./guide
import ./views/folder { Folder, PrintedDaysOff }
import ./views/plan_page { PlanPage }
import ./views/question { QuestionCard }
import ./views/rule_book { RuleBook }
import ./views/stuck_page { StuckPage, TooFarPage }
import ./views/welcome { Welcome }

table Section | label: Str {
  guide       | "Guide"
  rules       | "Rule book"
}

view Page() {
  var section = Section.guide

  // The button that she pressed goes away with the old advice, so the focus moves to the new.
  task move_focus {
    restart on guide.told.first_day, guide.told.replies, guide.told.ruled_out

    Window.focus("headline")
  }

  <div class="page">
    <header class="masthead">
      <p class="wordmark"><Icon name={icons.stamp}/> "Papers to Get Papers"</p>
      if guide.told.first_day is not none and @section == :guide {
        <button class="ghost restart screen-only" on.click={guide.start_over()}>
          <Icon name={icons.rotate_ccw}/> "Start over"
        </button>
      }
      <tabs.Tabs
        id="sections"
        class="screen-only"
        aria-label="Sections"
        items={Section.all}
        selected={@section}
        on.select={@section = value}
      >
        view label(tab) { {tab.label} }
      </tabs.Tabs>
    </header>
    <main>
      <tabs.Panel id="sections">
        if @section == :rules {
          <RuleBook/>
        } else if guide.told.first_day is none {
          <Welcome/>
        } else {
          <div class="workspace"><Advice/> <Folder/> <PrintedDaysOff/></div>
        }
      </tabs.Panel>
    </main>
    <toasts.ToastList/>
    <tooltips.Tooltips/>
  </div>
}

view Advice() {
  match guide.verdict {
    :ask(question) => <QuestionCard key={question.paper} question={question}/>
    :go(plan, cost) => <PlanPage plan={plan} cost={cost}/>
    :stuck(reason, knots) => <StuckPage reason={reason} knots={knots}/>
    :too_far(reason) => <TooFarPage reason={reason}/>
  }
}
