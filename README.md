# Papers to Get Papers

A new hire in Rondavia, an invented country, needs a lease to open a bank account, a payslip to get
a lease, and a bank account to get a payslip. This page asks what she already holds, finds a way out
of such circles, and gives her dated errands and the earliest day that the onboarding desk can finish
her file. If there's no way out, it names the circle and gives no date.

It runs in the browser with no server, and keeps her answers there. It's written in Stet, whose pages
are experimental. It has only been tried in Chromium.

    stet run --watch    # serves it at http://127.0.0.1:8080, and needs Node 22.15 or later
    stet test           # runs the tests, some of them in Chromium
    stet prove          # proves the claims
    stet release        # writes the site to site/dist

## Using it

Choose a first day and answer the questions, by clicking or with Y and N. Or open one of the four
examples. Any answer can be changed later, in the folder.

- **I can't do this** rules an errand out, and finds another way if there is one.
- **I've done this** records the day that she went. The rest is always planned from today.
- **Add to calendar** and **Print** take the errands along. Neither follows later changes.
- **Rule book** lists every requirement.

## What the brief left open

- Every proof that an office asks for takes a different kind of paper. Two copies of one don't count.
- A paper is valid on the day that it arrives, and on its last day.
- Nothing is issued on the spot, so a day's errands can be run in any order. There's no limit on how
  many fit in a day.
- Waits are in calendar days. Offices open on fixed weekdays, and there are no public holidays.
- The search looks 365 days ahead. If the file would take longer, the page says so and gives no date.
- If she rules out the only way to a paper, that's shown as a dead end, and not as a circle.
- Dates can be from 2000 to 2199.

## What's proved

These hold for any rule book and any papers, whenever the planner gives an answer.

- **Every errand brings only papers that are in hand and valid on its day.** Each is one that she
  holds, or that an earlier errand has delivered. The office is open, the day isn't in the past, and
  she hasn't ruled the errand out.
- **No paper fills two slots of an errand,** and every slot gets a paper that it accepts.
- **The date is the earliest.** The plan finishes the file on that day, and no list of errands that
  keeps these rules finishes it sooner.
- **A date is only withheld for good reason.** When the page shows a circle or a dead end, no list of
  errands could ever finish the file. When it says that a year isn't enough, none could in a year.
- **The questions don't stop too soon.** Whatever she holds among the papers that she wasn't asked
  about, it couldn't bring the date forward or get her unstuck.
- **The papers that are blamed really are out of reach.** With every other paper in hand, no errand
  that's open to her would give one of them or finish the file.

The rules are defined in site/src/rules/errands.stet and slots.stet, and claimed in plan.stet,
interview.stet, answers.stet and knots.stet.

## What's only tested

- That the planner always answers, and doesn't panic or run forever. Its date is compared with a
  plain model's, in generated countries.
- **That an unbreakable circle is named in full.** It's proved that the search for a circle skips no
  link. Working out which paper waits for which, and that a circle is found when there is one, is
  tested.
- That only useful questions are asked, and that she's never sent for a paper without being asked
  about it first.
- That no errand of a plan can be left out. Another plan with the same date may have fewer.
- "Can wait until", the circles that a plan breaks, and the calendar file.
- Turning her answers and finished errands into dated papers, and finding a date's weekday.
- All that's drawn. Page tests read back the dates, the lists, the circles and the chart's bars.

## The code

site/src/rules has the rules, with no state and no views, and Rondavia's requirements are in
rondavia.stet. The planner pretends to run every errand on every day that it could be run (survey),
keeps those that the finish depends on (trace), and then drops and advances what it can (tidy). The
interview plans as if she held everything that she hasn't been asked about, and asks about whatever
that plan leans on. site/src/guide.stet has the state, and site/src/views has the screens.

The page uses Stet's look, icons, tabs, dialog, toasts, tooltips, shortcuts and data_table. It leaves
out tree_view, since the branch behind a question is a single chain with nothing to open or select,
and zoomable, since the circles and the chart fit a phone's screen. Stet has no part for charts, so
those two are drawn by hand.
