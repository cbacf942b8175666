import widgets/dialog
import ../guide
import ../rules/papers { Paper }
import ./reply_choices { ReplyChoices }
import ./words { description }

// Asks about one paper again.
pub view ReplyDialog(paper: Paper, on.close) {
  <dialog.Dialog aria-label={paper.title} on.close={on.close()}>
    <div class="stack">
      <ReplyChoices
        paper={paper}
        on.reply={
          guide.record(value)
          on.close()
        }
      >
        <hgroup>
          <h2>"Do you have {paper.with_article()}?"</h2>
          <p>{description(paper)}</p>
        </hgroup>
      </ReplyChoices>
      <button class="ghost" on.click={on.close()}>"Cancel"</button>
    </div>
  </dialog.Dialog>
}
