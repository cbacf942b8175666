# Papers to Get Papers

A new hire in Rondavia, an invented country, needs a lease to open a bank account, a payslip to get
a lease, and a bank account to get a payslip. This page asks what she already holds, finds a way out
of such circles, and gives her dated errands and the earliest day that the onboarding desk can finish
her file. If there's no way out, it names the circle and gives no date.

It's proved that every errand brings only papers that are valid on its day, and that no other errands
finish sooner. The forms and the screens are only tested. [What's proved](#whats-proved) and
[What's only tested](#whats-only-tested) have the details.

## Running it

The page runs in the browser with no server, and keeps her answers there. It's written in Stet, whose
pages are experimental, and it has only been tried in Chromium.

    stet run --watch    # serves it at http://127.0.0.1:8080, and needs Node 22.15 or later
    stet test           # runs the tests, some of them in Chromium
    stet test --scripts # also runs the one in test/, which needs Python 3
    stet prove          # proves the claims
    stet release        # writes the site to site/dist

To get a plan, choose a first day and answer the questions, by clicking or with Y and N. You can also
open one of the four people on the first screen, whose plans start today. Any answer can be changed
later, in the folder beside the plan.

## An example

Its first day is far off, so that you get the same dates whenever you try it. If the page already has
answers, press **Start over** first.

1. Set "First day you can run errands" to March 1, 2100, and press **Start**.
2. To "Do you have a passport?" answer **Yes**. Set "Valid through" to January 1, 2104, and press **Save**.
3. When you're asked about a work contract, answer **Yes**.
4. When you're asked about an entry visa, answer **Yes**. Set "Valid through" to May 30, 2100, and press **Save**.
5. Answer **No** to every other question.

The page says that the earliest your file can be finished is **Monday, March 29, 2100**, and lists
these errands:

    Mon, Mar 1     1. Have photos taken
                   2. Ask for an employer's guarantee
                   3. Have a medical exam
    Wed, Mar 3     4. Rent a home on a guarantee
    Tue, Mar 9     5. Apply for a tax number
                   6. Apply for a residence card
    Mon, Mar 15    7. Have a medical exam
                   8. Open a bank account
    Wed, Mar 24    9. Join the Health Fund
    Mon, Mar 29   10. Finish the file

Errand 4 breaks the circle, since it "takes an employer's guarantee in place of a payslip". The medical
exam comes twice because its certificate only lasts ten days.

Now press **I can't do this** on errand 2. The page finds a way through the guesthouse, and the date
becomes **Tuesday, March 30, 2100**. Press it on "Check in at the guesthouse" too, and there's no date. The
page says "To get a bank account you need a lease, which needs a payslip, which needs a bank account."

## The rules

SPEC.md is a short brief, and these rules settle what it leaves open.

### Papers and offices

- Every proof that an office asks for takes a different kind of paper. Two copies of one don't count.
- A paper is valid on the day that it arrives, and on its last day.
- Waits are in calendar days, and run on through days off and holidays, as expiry does.
- Photos and the work contract are handed over on the spot. Each is hers from the day of its errand,
  planned or done, and she can show it that same day. Dates that she typed for one stand as typed.
- Offices open on fixed weekdays. All but the guesthouse are shut on January 1, May 1, June 14,
  December 25 and December 26. A holiday on a weekend isn't moved.
- The **Rule book** lists every requirement, and the holidays. Its search finds the names of papers, errands
  and offices, and anything under "Bring", such as the name of a proof. It leaves out days and waits.

### Her answers

- The interview may ask a question that turns out not to change the date.
- Dates can be from 2000 to 2199.
- A rough time left on a paper, such as "A month", runs from today, or from the day that it arrives.
  "A year or more" is just 365 days.
- **Start over** can be undone for ten seconds, unless another tab has saved an answer since.

### Two copies, and late papers

- A paper that can expire may have two copies, one in hand and one on its way. She can begin with either,
  and add the other in the same form. "No" removes both. Each copy counts on its own dates, so two may
  overlap, and in a gap between them she has none.
- A copy counts as in hand from the day that it's due, and she may be sent out with it. The page doesn't
  ask whether it came, so it's up to her to say that it's late.
- If a paper is late, or isn't what was expected, she changes her answer about it. The form starts from the
  copies that the page counts on today, typed or from an errand: the one in hand that lasts longest, and the
  one on its way that does. A copy that was due is shown and saved as in hand, even once it has run out.
  What she saves replaces any errand for that paper that she marked as done, and the page says so first.
- **That one hasn't come yet** moves a copy from her hand to on its way, as when it's overdue. "It's on
  its way" would keep it, and add a second. "Yes" about her only copy, while it's on its way, means that it
  has come, unless she adds it back.
- A copy can only be saved as on its way if it arrives after today. The page can't know when a late paper
  will come, so "Arrives on" starts empty if it was due today or earlier, and she has to give a day.

### The plan

- The search looks 365 days ahead. If the file would take longer, the page says so and gives no date.
- There's no limit on how many errands fit in a day. Those for photos and the contract are listed first in
  their day, and the rest can be run in any order. Either of those two can wait until the very day that its
  paper is shown. Its card says when it has to come first, and so does its calendar event if it's planned
  for that day.
- Where she has several copies of a paper, cards and the chart tell them apart by their last days. If
  several are valid on an errand's day, its card names one that needs no planned errand before one that does,
  even if it runs out sooner. After that, it names the one that lasts longest. "Can wait until" goes by that copy.
- The way out of a circle names the papers for proofs that the usual way doesn't ask for, or the one that
  takes the missing paper's place. It leaves out any other proof that both ways ask for, such as Identity.
- **I can't do this** rules an errand out, and finds another way if there is one.
- The chart marks trips, workdays and holidays, and its key names each only when the chart has some. In high
  contrast, each mark takes the theme's colors, and has an outline or a pattern of its own.
- **Add to calendar** and **Print** take the errands along. Neither follows later changes. A printout lists
  her days off, and the page with no date can be printed too.

### Errands that she has done

- **I've done this** records the day that she went. The rest is always planned from today. If the errand
  has no card any more, **I've done another errand**, in the folder, lists them all.
- A day when the office was shut is refused.
- If her answers say that she couldn't have run the errand on that day, she's warned, and told which proofs
  she lacked, or which trip or workday was in the way. An errand that she has ruled out gets a warning too,
  but one from before her first day doesn't. She can pick another day, cancel, or mark it anyway.
- In that check, a copy that she said was in hand counts on any day through its last. One on its way, or from
  another errand, counts from its arrival. A paper with no answer and no finished errand counts as held.
- The check is made only when she marks the errand. It isn't made again if she later changes an answer, adds
  a day off or undoes another errand.

### Days off

- Days off are trips and workdays, which she can add, change and remove in the folder. Each is called an
  entry. On a trip, from its first day through its last, she runs no errand. On a workday, which holds every
  week, she can only go to the onboarding desk.
- Trips may overlap, or lie in the past. One that ends before it begins is refused. An entry that's the
  same as another is kept once.
- If her days off cost her time, the page gives the date that she'd have with none, and names each entry
  whose removal alone would win days back. If they cost her the date itself, it says so, names each entry
  whose removal alone would get her one, and gives no date of any kind.
- That cost is judged by her answers so far. A paper that she wasn't asked about counts as not held, and
  holidays always stay. If she'd have no date without her entries either, they aren't blamed.

### When she's stuck

- She's stuck from the first day on which the papers that she could still have wouldn't do, even if
  no more expired. So a visa that's valid today is blamed if it runs out before she can use it.
- If she rules out the only way to a paper, that's shown as a dead end, and not as a circle.
  So is a paper that could only be renewed with itself, since a circle has at least two papers.
- An office that's open only on her workdays is a shut door, and the page says that's why. If she'd be stuck
  with no entries too, the page first shows what would stop her then, so that a workday can't hide a circle.
  What else stops her comes after that.
- If her entries aren't blamed, but with none she'd be asked another question, the page says that her days
  off may be why. It names no entry as the cause, and says nothing of an exception.

## Known limits

- The questions stop as soon as she's stuck, so she may be shown one circle when she's in two.
- While she's stuck, nothing warns her of a paper that's about to run out, even if she could still extend it.
- If her visa runs out before the passport that she needs to extend it arrives, the page blames the visa and
  doesn't mention the passport.
- If a trip of over a year stops the questions early, she's told to check the papers on their way, and not that
  her days off may be why.
- The plan is worked out afresh after every change. So marking an errand as done, just as planned, can change
  the later errands or add one, though the date stays.
- The calendar file leaves out "Don't go sooner".
- Saving the form keeps just one copy in hand and one on its way, so it can drop another that she typed, even
  if she changes nothing. The warning only names the errands that it replaces.
- **Take back my last answer** leaves that paper unanswered. It doesn't bring back the dates or the finished
  errand that the answer replaced.
- A year that's out of range, such as one of two digits, disables Save with no message.

## What's proved

These hold for any rule book and any saved answers, whenever the planner gives an answer. The forms that
save her answers, and the screens that show the advice, are only tested.

They all take her at her word. A paper counts as in hand from the day that it's due, whether or not it has
come. An errand that's marked as done counts, even if her other answers now rule it out.

To read the claims, start with advice.stet, in site/src/rules, which states the main ones in terms of her
answers. The others are in interview.stet, itinerary.stet, knots.stet, plan.stet, answers.stet, copies.stet,
costs.stet, verdict.stet and doubts.stet.

### With a plan

- **Every errand brings only papers that are in hand and valid on its day.** Each is within the dates
  that she typed, or comes from an errand that she has done or that's earlier in the plan. The office
  is open on that weekday and has no holiday, the day isn't before today or her first day, and she
  hasn't ruled the errand out.
- **A day's errands work in the order that they're listed.** Those whose paper is handed over on the spot
  come first, and a card only ever sends her to an errand with a lower number for a paper.
- **No errand falls in a trip,** or on a workday unless its office is where she works.
- **No paper fills two slots of an errand,** and every slot gets a paper that it accepts.
- **The date is the earliest.** The plan finishes the file on that day, and no list of errands that
  keeps these rules finishes it sooner.
- **"Can wait until" is safe.** She can go on the day that it names, or on any day from the planned one
  until then when the office is open and she's free. She can put off several errands at once. She still has
  every paper that she needs, and finishes on the same day. If waiting has her get a paper on the day that
  she shows it, that errand is marked to come first.
- **It names the last such day,** if the other errands stay as planned and she brings the copies on the card.
- **"Don't go sooner" only appears when it's true.** There's a sooner day when the office is open, she's
  free and she has the papers on the card. On any such day, the new paper would run out before a day on which
  she shows it. That the card names that day is only tested.
- **Each errand is grouped under its own day,** and each paper on its card is a valid copy that comes
  from where the card says.

### With no date

The page blames papers in groups, called knots, and shows each as circles or a dead end. If she
has days off, it may add the knots that she'd have without them, which are judged as if she had none. It's
proved that this hides no paper that stops her. That it adds the right knots is only tested.

- **A date is only withheld for good reason.** When the page shows a knot, no errands that keep the rules
  above could ever finish the file. When it says that a year isn't enough, none could in 365 days, and
  she isn't yet stuck by the last of them.
- **The papers that are blamed really are out of reach.** She has been asked about each one. From the
  day that she's stuck, she has no valid copy, whatever errands she runs before or after.
- **Each knot is enough to stop her, and has no paper to spare.** With every paper outside it in hand, she
  still couldn't finish. With any one of its own as well, she could, if nothing expired.
- **No knot is left out, among the papers that she was asked about.** If someone with every paper could
  finish, she's shown at least one. Undoing them all would let her finish, if nothing more expired and she
  held every paper that she wasn't asked about. So once she undoes one, further questions may turn up another.
- **An unbreakable circle is named in full.** Every paper that lies on a circle in a knot is in a named
  circle. Each of those closes, and has no paper twice. Each link is a real requirement: a way to the
  one paper is shut to her, and has a slot that accepts the next.
- **A dead end really is one.** A knot has no circle named only if it has a paper that no other papers
  would get her. And where a way is said to need one of some papers, it can't be taken without one.
  Both leave aside any office that would take the finished file as a proof, and Rondavia has none.

### With a date or without

- **The questions don't stop too soon.** Whatever she holds among the papers that she wasn't asked
  about, it couldn't bring the date forward or get her unstuck. She's never asked about a paper that
  she has answered for.
- **Her latest answer about a paper is all that counts,** until she marks another errand for it. Each
  of its copies counts on just the days that she gave for it. An answer leaves the other papers' answers
  and errands as they were.
- **A copy that she saves as on its way isn't in hand that day,** so no errand of that day brings it. That
  its day is after today is checked on every save, and the form's refusal of any other is only tested.
- **A second copy never costs her a date.** If either copy alone gets her one, then with both she's
  given one that's no later, or is asked another question first. That's with all else unchanged, and
  saving the form can drop a third copy.

### About her days off

These count a paper that she wasn't asked about as not held.

- **Adding an entry never brings her date forward,** or gets her one.
- **They're blamed just when she'd do better with none,** and the date that's worked out for that is the
  earliest.
- **An entry is named just when removing it alone would win back days, or her date,** and the date that's
  worked out for that is the earliest. Turning it into a count of days, and showing no date when she has
  none, are only tested.
- **They "may be why" only if she'd be asked another question without them.** If she wouldn't be, and has
  no date with them or without, then removing them couldn't get her one within a year, whatever else she
  holds. That the page says this just when she's stuck and they aren't blamed is only tested.

### When she marks an errand as done

These count a paper that she has told the page nothing about as held.

- **One that her answers rule out is only saved if she insists.** That's one that she said she can't do,
  that a trip or a workday kept her from, or for which she had no separate, valid paper for each proof on
  that day. Any other is saved. That she can only insist from the warning, and that the form refuses a day
  when the office was shut, are only tested.
- **An entry is named just when it kept her from that office on that day.**
- **A proof is named as missing just when she had no paper that it accepts.** Naming the proofs that
  would have had to share a paper is only tested.

## What's only tested

Tests check each of these, but no proof covers them.

- The planner always answers, and doesn't panic or run forever. It's run on generated answers, and its date
  is compared with a plain model's in generated countries.
- The forms start from the right copies and save what she types. Today is her local date, and the page passes
  it to the planner with her answers and Rondavia's rule book.
- The rule book has the right holidays for each office, and only the desk is at her work. It has the right
  wait and validity for each paper, with no wait for photos and the contract.
- Saved answers that have no field for a second copy or for days off open with the right advice, and with no
  days off.
- A second copy doesn't leave her stuck where one alone would only have taken over a year.
- The page draws what the planner says. Page tests read back the dates, the papers to bring, the circles, the
  shut doors and the chart's bars and marks, and go through the example above. test/high_contrast.py reads the
  chart's pixels under Chromium's emulation of forced colors, light and dark. No real contrast theme has been tried.
- A named circle is the shortest, and a way that lacks two proofs lists them separately.
- In Rondavia, with no errand ruled out and no office shut by her workdays, whatever stops her is a circle.
  Such an office is shown as a shut door, and hides no circle that she'd have anyway.
- Each question lies on a branch that leads to the desk, and she's never sent for a paper without being
  asked about it first.
- She can mark all that she has done whenever she comes back, and keeps her date.
- A double click saves no more than a single one, and doesn't get past a warning.
- Undo doesn't erase another tab's work.
- No errand of a plan can be left out. Another plan with the same date may have fewer.
- Each errand is on the first day that she has the papers on its card and can go, unless it says
  "Don't go sooner".
- The right errands can be marked as done, the right circles are shown as broken, and the calendar file has
  an event for each errand.

## The code

site/src/rules has the rules, with no state and no views. site/src/guide.stet has the state, and
site/src/views has the screens. Each file's tests are beside it, and site/src/visitor.tests has the steps
that the page tests share. These are the rules to know first.

- **rondavia.stet** has the country's requirements. A rule book can hand over only photos or a contract on the
  spot, and only at an errand that takes neither, so that no two errands can vouch for each other. Such an
  errand is called instant, and the type Way refuses any other.
- **survey.stet, trace.stet and tidy.stet** are the planner. It pretends to run every errand on every day that
  it could be run, with the instant ones first. It keeps those that the finish depends on, and then drops and
  advances what it can.
- **interview.stet** plans as if she held everything that she hasn't been asked about, and asks about whatever
  that plan leans on. Once her own papers will do, it swaps those in, and advances any errand that they let
  go sooner.
- **costs.stet** prices her days off, by planning again without each entry. With thirty trips, a change takes
  about a tenth of a second in Chromium for a short plan, and about half a second for one of eleven months.
- **verdict.stet** puts together what she's told, and picks the reason when there's no date.
- **copies_form.stet** decides what the form for a paper's copies starts from, and what it saves.

Spec functions, the wording in advice.stet and the tests' `model_finish` repeat the code on purpose, so that
one slip can't change both. Keep them apart from it.

The page uses Stet's look, icons, tabs, dialog, menus, toasts, tooltips, shortcuts and data_table. It
leaves out tree_view, since the branch behind a question is a single chain with nothing to open or
select, and zoomable, since the circles and the chart fit a phone's screen. Stet has no part for
charts, so those two are drawn by hand.
