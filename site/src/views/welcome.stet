import icons { Icon }
import ../guide
import ../rules/answers { Date }
import ../rules/days { date_of }
import ../rules/examples { Example }
import ./paper_icon { PaperIcon }
import ./ring { Ring }

pub view Welcome() {
  var first_day: Date? = Date.of(date_of(guide.today))

  <section class="hero">
    <div class="pitch">
      <p class="eyebrow">"Welcome to the Republic of Rondavia"</p>
      <h1 id="headline" tabindex="-1">"You need papers to get papers."</h1>
      <p class="lede">
        "The bank wants a lease. The landlord wants a payslip. Payroll wants a bank account. "
        "Say what you already hold, and leave with dated errands and the earliest day that the "
        "onboarding desk can finish your file."
      </p>
      <form on.submit={if @first_day is some(day) { guide.set_first_day(day) }}>
        <label>
          "First day you can run errands"
          <input type="date" required value={edit @first_day}/>
        </label>
        <button class="primary">"Start" <Icon name={icons.arrow_right}/></button>
      </form>
      <p class="muted">
        "Rondavia is invented, and so are its rules. Your answers stay in this browser."
      </p>
    </div>
    <Ring papers={[:bank_account, :lease, :payslip]}>"Where do you start?"</Ring>
  </section>
  <Examples/>
}

view Examples() {
  <section class="examples">
    <h2 class="eyebrow">"Or try it with someone else's answers"</h2>
    <div>
      for example in Example.all {
        <button class="plain sheet" on.click={guide.open_example(example)}>
          <PaperIcon paper={example.emblem}/>
          <b>{example.person}</b>
          <span class="story">{example.story}</span>
        </button>
      }
    </div>
  </section>
}
