# Reviews

## January 9, 2027, at 9087e41

Three bugs, all in what the page says. None gives a wrong finishing date.

Unless a case says otherwise, today and her first day are Monday, March 1, 2027, she answers "No" to any
other question, and dates are in 2027. Each case was seen in the built page, in Chromium.

### What was tried

- 15,000 generated interviews, with papers on their way, errands ruled out, trips and workdays, against a
  separate model of the rule book. All 7,906 plans worked, also with every errand put off as far as its card
  allows, and none had an errand to spare. The date agreed in the 3,000 that were compared, and the cost
  of days off in 1,770. One plan had bug 1, as did four in a further 75,000 interviews.
- In Chromium: changing and taking back answers, undoing errands, two fresh starts and both Undos, double
  clicks on a phone, full storage, the years 1999 and 2199, Persian, Thai and British browsers, the calendar
  file, and sorting and searching the rule book.
- Plans of eleven months with thirty trips. A change took under half a second.

### Bugs

**1. She's told not to open a bank account sooner, or it will expire.**

- Input: a passport valid through Mar 1, 2031, a contract, and a host's letter valid through Mar 30. Her
  residence card arrives on Mar 10, valid through Mar 8, 2028. Her health card arrives on Mar 15, valid
  through Mar 13, 2028.
- Right: no such warning. A bank account never expires, as the rule book says. She has all three papers on
  its card by Tue, Mar 9, when the bank is open, so she can go then and have a day to spare.
- Seen: "Open a bank account" is on Wed, Mar 10, the last day that keeps her date. Its card says "Keep to
  this day" and "Don't go sooner, or it will expire before you show it on Mon, Mar 15."

**2. The rule book's search misses the names of proofs.**

- Input: search the rule book for "Sponsor", "Likeness", "Second identity" or "Lawful entry".
- Right: the rows that show those words under "Bring". "Sponsor" is in two. Her cards and the warning about
  a finished errand use the same names, so they're what she'd look up.
- Seen: "No results".

**3. The way out of a circle names a paper that has no part in it.**

- Input: a contract, and a residence card valid through Jan 1, 2028. Her passport arrives on Mar 15, valid
  through Jan 1, 2037.
- Right: "That takes an employer's guarantee in place of a payslip", as Amara is told. The card is only her
  Identity, which both ways to a lease ask for.
- Seen: "That takes a residence card and an employer's guarantee in place of a payslip."

### For the owner to decide

These may be deliberate, but each could hurt her.

- **She can be told of one circle when she's in two.** With "No" to everything, only the circle of the visa
  and the residence card is named, and the birth certificate is under "No need to ask". Once she has a visa,
  she's asked more and shown the circle of the passport and the birth certificate. She'd go to the desk for
  an exception twice. Should the questions go on until every circle is known?
- **Saving a form unchanged can drop a copy that she typed.** She has Amara's visa and contract. Her passport
  arrives on Mar 3, valid through Mar 20, 2030, and "Apply for a new passport" is marked as done on Mar 1.
  She presses Change, "It's on its way" and Save. The March 3 copy is gone, and the date goes from March 29
  to April 19. The warning speaks only of the errand. Should it name the copy that will be lost?
- **"Take back my last answer" doesn't bring back what the answer replaced.** If she changes a paper to "No"
  by mistake and a question follows, taking it back leaves that paper unanswered. The dates that she had
  typed are gone, and so is any errand for it that she had marked as done. Should it restore them?
- **A late paper counts as in hand, and the plan doesn't ask.** A residence card was due on Mar 3. On Mar 8
  the folder shows it as valid, and she's sent to the Revenue Office with it. Only its form offers "That one
  hasn't come yet". Should the page ask whether it came?
- **A finished errand isn't checked again.** Amara marks the guarantee on Feb 24 and the lease on Feb 26, and
  then undoes the guarantee. She's still promised March 22, in place of March 29, with no warning.
- **A long trip isn't mentioned if it stops the questions.** Before answering anything, she adds a trip from
  Mar 1, 2027 to Mar 5, 2028, by a slip in the year. She's told that the file can't be finished within a
  year, and to check the papers on their way, of which she has none. Should it say that her days off may be why?
- **"A year or more" means just a year.** Her first day is Feb 14, 2028, and she has a contract and a visa
  through May 30, 2028. If she chooses it for her passport, she's sent to apply for a new one. The field does
  show the date. Should the button say "A year"?
