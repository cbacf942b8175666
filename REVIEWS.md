# Reviews

Each review describes the page as it was then. Bugs 1 to 4 and 6 have since been fixed. For bug 5 the owner
kept the page as it was, and README.md was corrected. On the twelve questions, the page stays as it is.

## January 9, 2027, at 9087e41

Three bugs, all in what the page says. None gives a wrong finishing date.

Unless a case says otherwise, today and her first day are Monday, March 1, 2027, she answers "No" to any
other question, and dates are in 2027. Each case was seen in the built page, in Chromium.

### What was tried

- 15,000 generated interviews, with papers on their way, errands ruled out, trips and workdays, against a
  separate model of the rule book. All 7,906 plans worked, also with every errand put off as far as its card
  allows, and none had an errand to spare. The date agreed in the 3,000 that were compared, and the cost
  of days off in 1,770. One plan had bug 1, as did four in a further 75,000 interviews.
- In Chromium: changing and taking back answers, undoing errands, two fresh starts and both Undos, double
  clicks on a phone, full storage, the years 1999 and 2199, Persian, Thai and British browsers, the calendar
  file, and sorting and searching the rule book.
- Plans of eleven months with thirty trips. A change took under half a second.

### Bugs

**1. She's told not to open a bank account sooner, or it will expire.**

- Input: a passport valid through Mar 1, 2031, a contract, and a host's letter valid through Mar 30. Her
  residence card arrives on Mar 10, valid through Mar 8, 2028. Her health card arrives on Mar 15, valid
  through Mar 13, 2028.
- Right: no such warning. A bank account never expires, as the rule book says. She has all three papers on
  its card by Tue, Mar 9, when the bank is open, so she can go then and have a day to spare.
- Seen: "Open a bank account" is on Wed, Mar 10, the last day that keeps her date. Its card says "Keep to
  this day" and "Don't go sooner, or it will expire before you show it on Mon, Mar 15."

**2. The rule book's search misses the names of proofs.**

- Input: search the rule book for "Sponsor", "Likeness", "Second identity" or "Lawful entry".
- Right: the rows that show those words under "Bring". "Sponsor" is in two. Her cards and the warning about
  a finished errand use the same names, so they're what she'd look up.
- Seen: "No results".

**3. The way out of a circle names a paper that has no part in it.**

- Input: a contract, and a residence card valid through Jan 1, 2028. Her passport arrives on Mar 15, valid
  through Jan 1, 2037.
- Right: "That takes an employer's guarantee in place of a payslip", as Amara is told. The card is only her
  Identity, which both ways to a lease ask for.
- Seen: "That takes a residence card and an employer's guarantee in place of a payslip."

### For the owner to decide

These may be deliberate, but each could hurt her.

- **She can be told of one circle when she's in two.** With "No" to everything, only the circle of the visa
  and the residence card is named, and the birth certificate is under "No need to ask". Once she has a visa,
  she's asked more and shown the circle of the passport and the birth certificate. She'd go to the desk for
  an exception twice. Should the questions go on until every circle is known?
- **Saving a form unchanged can drop a copy that she typed.** She has Amara's visa and contract. Her passport
  arrives on Mar 3, valid through Mar 20, 2030, and "Apply for a new passport" is marked as done on Mar 1.
  She presses Change, "It's on its way" and Save. The March 3 copy is gone, and the date goes from March 29
  to April 19. The warning speaks only of the errand. Should it name the copy that will be lost?
- **"Take back my last answer" doesn't bring back what the answer replaced.** If she changes a paper to "No"
  by mistake and a question follows, taking it back leaves that paper unanswered. The dates that she had
  typed are gone, and so is any errand for it that she had marked as done. Should it restore them?
- **A late paper counts as in hand, and the plan doesn't ask.** A residence card was due on Mar 3. On Mar 8
  the folder shows it as valid, and she's sent to the Revenue Office with it. Only its form offers "That one
  hasn't come yet". Should the page ask whether it came?
- **A finished errand isn't checked again.** Amara marks the guarantee on Feb 24 and the lease on Feb 26, and
  then undoes the guarantee. She's still promised March 22, in place of March 29, with no warning.
- **A long trip isn't mentioned if it stops the questions.** Before answering anything, she adds a trip from
  Mar 1, 2027 to Mar 5, 2028, by a slip in the year. She's told that the file can't be finished within a
  year, and to check the papers on their way, of which she has none. Should it say that her days off may be why?
- **"A year or more" means just a year.** Her first day is Feb 14, 2028, and she has a contract and a visa
  through May 30, 2028. If she chooses it for her passport, she's sent to apply for a new one. The field does
  show the date. Should the button say "A year"?

## January 9, 2027, at e4a58ed

A second look, where the first didn't go. Three more bugs, and the first can send her out with a paper that
she has said she doesn't have. The code hasn't changed, so the bugs and questions above still stand.

The same defaults hold as above. Each case was seen in the built page, in Chromium.

### What was tried

- 26,450 generated folders, read back from the built page, with 13,713 plans among them. Each card's copies,
  "Can wait until" and "Don't go sooner" were checked against a separate model, which found bug 2. Every
  distinct sentence about what a shut door needs, or about a broken circle, was read.
- 412 plans followed day by day through the page's own buttons, with errands put off or marked days later.
  None changed its date or drew a false warning. Two gained an errand, as below, and were followed no further.
- Late papers, two tabs, the Back button, blocked storage, midnight with a dialog open, four time zones, dates
  typed by key, double clicks with a mouse, the print styles, high contrast and a screen 320 pixels wide.
- A plan of ten months with 100 trips. Removing one took about 50 ms.

### Bugs

**4. "That one hasn't come yet" can leave the paper in her hand.**

- Input: Amara marks her three errands of Mar 1 as done. On Thu, Mar 4 her guarantee, due on Mar 3, hasn't
  come. She presses Change beside that errand, then "That one hasn't come yet", and then Save. She leaves
  the dates as the form filled them in, since she knows no others.
- Right: the guarantee no longer counts as in hand, or the form asks for a later day. README.md says that
  this button "moves a copy from her hand to on its way, as when it's overdue", and SPEC.md that an errand
  uses only documents that will be in hand.
- Seen: the form offers Mar 3 as "Arrives on", and saves it with no word about the day having passed. The
  errand is gone from her folder, which shows the guarantee as "Valid through Mar 23, 2027". She's sent to
  the rental agency with it that same day, under "Keep to this day", and is still promised March 29. An
  overdue residence card that she had typed in does the same.

**5. A card names the copy that runs out first, and so gives too early a last day.**

- Input: a contract, a visa valid through May 30, and a passport valid through Mar 27. She rules out "Open a
  bank account". Errand 2 gets her a new passport on Mar 22, and errand 9 is a medical exam on that day.
- Right: errand 9 brings "Passport (errand 2)", and can wait until Mon, Mar 29. README.md says that if two
  copies are valid on an errand's day, "its card names the one that lasts longer".
- Seen: it brings "Passport", the old one, and says "Can wait until Thu, Mar 25". The date, April 5, is right.
  611 of the 13,713 plans named a copy of hers where one from an errand lasts longer, and some of those cards
  said "Keep to this day" when she had a week to spare.

**6. The chart has no bars in high contrast.**

- Input: open a plan with forced colors on, as with a Windows contrast theme. Chromium's emulation was used.
- Right: the bars and dots of "Waiting and expiring" can be seen, as the rest of the page can.
- Seen: only the names, the week lines and the marks for expiry. Waiting, in hand, shown, finished and
  workdays are all blank, in the chart and in its key.

### For the owner to decide

- **While she's stuck, nothing warns her of a paper that's about to run out.** Dalia changes her visa to run
  through Mar 7. The page names her three circles, and says nothing of the visa, which she could extend on
  Mar 2 or 4. If she allows the guarantee on Mar 1, her date is March 29. If the desk only agrees to it on
  Mar 8, she's now in the circle of the visa and the residence card. Should the page tell her to extend it?
- **The paper that really holds her up may go unnamed.** She has a contract and a visa through Mar 10, and her
  passport arrives on Mar 15. She's told that it will take "a paper from elsewhere, or an exception", and that
  extending the visa "needs an entry visa", which she holds. The passport isn't mentioned, yet if she could
  collect it on Mar 9 she'd finish on April 5. Should the page say why the visa can't be used in time?
- **Doing just as she's told can add an errand.** She has a passport through 2031 and a contract. Her visa
  arrives on Mar 19, valid through Apr 3. Once she marks the photos and the guarantee as done on Mar 1, the
  bank becomes the post office, the Health Fund moves from Mar 24 to Mar 31, and she has a second medical
  exam. The date is still April 6, and the old plan still works. Should the page keep to it?
- **The calendar file leaves out "Don't go sooner".** In bug 5, the card for errand 9 has that warning and its
  event doesn't. Someone who works from her calendar could go early and lose her date. Should it be there?
- **A year of two digits stops her with no reason given.** She types 03 01 31 as her passport's last day, and
  the field reads 0031. Save is disabled, Enter does nothing, and no message appears. A trip's form does the
  same. Should they say "Enter a year from 2000 to 2199"?
