import icons { Icon }
import widgets/toasts
import widgets/tooltips
import ./guide
import ./views/folder { Folder }
import ./views/plan_page { PlanPage }
import ./views/question { QuestionCard }
import ./views/stuck_page { StuckPage, TooFarPage }
import ./views/welcome { Welcome }

view Page() {
  <div class="page">
    <header class="masthead">
      <p class="wordmark"><Icon name={icons.stamp}/> "Papers to Get Papers"</p>
    </header>
    <main>
      if guide.told.first_day is none {
        <Welcome/>
      } else {
        <div class="workspace"><Advice/> <Folder/></div>
      }
    </main>
    <toasts.ToastList/>
    <tooltips.Tooltips/>
  </div>
}

view Advice() {
  // The button that she pressed goes away with the old advice, so the focus moves to the new.
  task move_focus {
    restart on guide.told.replies.size, guide.told.ruled_out.size

    Window.focus("headline")
  }

  match guide.advice {
    :ask(question) => <QuestionCard key={question.paper} question={question}/>
    :go(plan) => <PlanPage plan={plan}/>
    :stuck(reachable) => <StuckPage reachable={reachable}/>
    :too_far => <TooFarPage/>
  }
}
