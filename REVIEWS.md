# Reviews

## January 9, 2027, of 0080aac

I ran the built server, the page in Chromium, and scenes that aren't committed. These all held:
- A stranger at the desk's routes and the spreadsheet, and a reviewer inviting over other accounts.
- Eight acceptances of one receipt at once, and a kill during saves, with every save then repeated.
- A part acceptance and an answer from stale screens, and lost replies in accepting lines together.
- Staff notes left half typed, and the next grantee at a computer whose tab was closed.
- Odd amounts and text, formulas in the spreadsheet, reasons of odd spaces, and due dates in the years 0 to 9999.
- The largest award, and accepting 300 lines together, which took 17 s.

### Bugs, worst first
Each starts from an empty book. A, B and C are grants of $1,000, and a line claims its full cost.

**1. "Unmatch" can undo a right match and keep a wrong one, and the receipt is then paid twice.**
- Input: A sends Costco 558213, B sends Costco 3/14/2027 and C sends Bus 77, each for $300. The reviewer matches A's line with B's, and by mistake with C's too. She accepts B's. To take back the mistake, she presses the only "Unmatch" on A's page.
- Right answer: A and B stay one receipt, or she's asked or told which rulings will go. B and C aren't one receipt, since nobody ruled so. NOTES.md says that a ruling can be taken back, and that the margin names every ruling.
- What it did: both rulings went, with no question, and the daybook says "Took back a ruling". A's margin is empty. Its $300 was accepted, and A and B were closed with $600 on one $300 receipt. Costco and Bus stayed one receipt, under "A reviewer matched these by hand", and C's line has "No room is left." Pressing "Unmatch" on C's page instead does what she meant.

**2. One date in two spellings raises no question, and the receipt is paid twice.**
- Input: A and B each send a line with the same supplier and cost. Their numbers are one of these pairs:
  - "Mar 9, 2027", and "the 9th of March 2027", "20270309" or "03/09/2027 14:32".
  - "3/9/27", and "Tuesday, March 9, 2027", "Tue Mar 9, 2027" or "3/9/27 2:14pm".
- Right answer: a near match. The form asks for the date if there's no number, and NOTES.md says that one date is a near match "however it's written".
- What it did: no note in the margin. Both lines were accepted in full, and both grants were closed.

**3. A prefix that has a digit hides a match, and the receipt is paid twice.**
- Input: A and B each send a line with the same supplier and cost, numbered "INV-2027-0412" and "0412". It's the same with "A1B-2041" and "2041".
- Right answer: a near match, as "HS-2041" and "2041" are. NOTES.md says "the same number apart from a prefix".
- What it did: no note in the margin. Both lines were accepted in full, and both grants were closed.

**4. "Accept these 5" accepts a line that has since got a warning in its margin.**
- Input: A sends five unrelated lines. The reviewer presses "Accept these 5". While she's being asked, a note is added to line 3 from another screen: "Don't accept this. The receipt looks altered." Six seconds later she presses "Accept them". It's the same if B sends line 3's receipt instead.
- Right answer: line 3 is left, or she's stopped. NOTES.md says that only lines with nothing in the margin are accepted together. The page behind the dialog already had the note, and read "Accept these 4".
- What it did: accepted all five, with no message.

**5. A year's rent, numbered by month, needs 66 rulings.**
- Input: A sends twelve lines from St Mark's Hall, numbered "Jan 2027" to "Dec 2027". It's the same with "January 2027" or "Rent January 1", and at twelve different costs.
- Right answer: no questions, as with "January 1, 2027". NOTES.md says that a month's name isn't a prefix, and that slips aren't looked for within one report.
- What it did: made every pair a near match, with "The supplier and number are nearly the same." No line could be accepted, and it took 66 rulings of "Different" to clear them all.

**6. After "Unmatch", an overruled "Different" comes back in place of the question.**
- Input: A sends Hale & Sons 2041, and B sends Hale Printers INV-2041, each for $100. The reviewer rules them "Different", later matches them with "Match…", and then presses "Unmatch".
- Right answer: the question returns to the margin, as NOTES.md says it does for a near match.
- What it did: showed "Ruled a different receipt." Both lines were accepted in full, and both grants were closed.

### For the owner to decide
I saw each of these. README.md or NOTES.md allows it, but it could hurt someone.
- **A grantee who is cut short by another grant's claim gets no reason.** A and B each claim $200 of Hall 231, which cost $300. A's is accepted, and then $100 of B's, whose reason stays blank. The form doesn't warn the reviewer. This is the open question in NOTES.md.
- **A correction drops a match without a word.** A's Costco 558213 is matched by hand with B's Costco 3/14/2027, each for $300, and A's is accepted. B is queried, and corrects the supplier to "Costco Wholesale". Its margin is then empty, and both grants close with $300 accepted.
- **Disallowing a duplicate hides the next one.** With that match, A's line is accepted and B's is disallowed. C then sends Costco "Mar 14, 2027" for $300. It gets no note, since a disallowed line isn't compared, and is paid too.
- **A date is missed if the costs differ, or the day comes first.** "Mar 9, 2027" for $300 and "3/9/2027" for $150 raise no question, and both are accepted. A grantee who gives their share as the full cost does just that. Nor do "9 March 2027" and "09/03/2027" raise one, at the same cost.
- **A closed grant isn't flagged when its receipt turns out to have cost less.** A closes with $300 accepted on Hall 231. B then gives its cost as $100, and is disallowed. The list of grants doesn't mark A, and "Shared receipts" has the cost as $300, with nothing too much.

## January 9, 2027, a second review, of 73dd3b3

The code is as it was for the review above, so its bugs stand. I looked where it hadn't, with the built server, the page in Chromium, and scenes that aren't committed. These all held:
- Following a margin's link with a reason half typed, and pressing Back while being asked to close.
- Back after signing out, or after leaving a report, and a reviewer demoted with a letter open.
- Double clicks on "Accept", "Reconsider", "Different", "Same receipt" and "Mark as returned".
- Two volunteers changing one line, a server that's down while one types, and a new award sent again after a lost reply and a restart.
- Amounts typed in German, Spanish, French and Arabic browsers, digits in other scripts, invisible characters, and a five-digit year.
- Sending 300 lines with nearly the longest text, 60 reports of weekly rent from one hall, odd addresses for the list of grants, and random presses on the samples.

### Bugs, worst first
Each starts from an empty book. A and B are grants of $1,000, and a line claims its full cost unless it says otherwise.

**7. A number such as "INV-0042" is taken as too short to compare, and the receipt is paid twice.**
- Input: A and B each send a line for $300, as one of these pairs:
  - Jane Doe INV-0042, and Doe Piano Studio INV-0042.
  - St Mark's Hall 0087, and Saint Mark's Hall 0087.
  - Hale INV-0042, and Hale INV-0024. It's the same with 1042 and 042, or 1001 and I001.
- Right answer: a near match. NOTES.md says "the same cost and number, of three characters or more, under any name", and "numbers that are one slip apart". The first pair raises a question if both say INV-0142, and so do INV-1042 and INV-1024.
- What it did: no note in the margin. Both lines were accepted in full, and both grants were closed.

**8. A supplier with a three-letter name hides a match, and the receipt is paid twice.**
- Input: A and B each send a line for $300, as one of these pairs:
  - CVS "Mar 9, 2027", and CVS Pharmacy "3/9/2027". It's the same with UPS and The UPS Store.
  - Ace 558213, and Ace Hardware 558123.
- Right answer: a near match. NOTES.md asks only for the same cost, "names that begin alike", and one date or one slip. Those dates raise a question for Costco and Costco Wholesale.
- What it did: no note in the margin. Both lines were accepted in full, and both grants were closed.

**9. A year's weekly rent, dated as the form asks, needs 284 rulings.**
- Input: a choir pays St Mark's Hall $35 each Tuesday. A lists the 26 weeks from "Jan 5, 2027" to "Jun 29, 2027", and B the 26 from "Jul 6, 2027" to "Dec 28, 2027". The smallest case is "Jan 5, 2027" in A and "Jul 6, 2027" in B.
- Right answer: no question where both the month and the day differ. NOTES.md says that a month's name isn't a prefix, so those are more than one slip apart. Written as "1/5/2027", the same weeks need 15 rulings.
- What it did: said "The cost is equal, and the number is one slip away." None of B's lines could be accepted. It took 284 rulings of "Different" to clear them, and in 267 both the month and the day differed. Two reports of 13 weeks took 77.

**10. Searching "Shared receipts" misses a receipt that's there.**
- Input: A sends Hale & Sons 2041, and B sends Mill St Print INV-2041, each claiming $60 of $100. The reviewer presses "Same receipt". In "Shared receipts" she searches for "Mill St", or for "INV-2041".
- Right answer: that receipt, which B's report lists under those words, and which has $20 too much claimed.
- What it did: "No results". Searching for "Hale" finds it.

**11. A list of grants that's left open doesn't mark a grant as overdue.**
- Input: A is invited to add lines by March 1. The list is opened that morning, and left open for 26 hours.
- Right answer: "Overdue", which NOTES.md gives from the day after the invitation's date.
- What it did: showed no mark until the page was reloaded. It looked up to date, since an award that was entered on March 2 came into it at once.

### For the owner to decide
I saw each of these. README.md or NOTES.md allows it, or doesn't rule it out, but it could hurt someone.
- **"Different" outlasts the cost that it was ruled on.** A sends Larkspur Music 5150 for $300, and B sends Larkspur LM-5150 for $30. The reviewer rules them different. B is queried, and corrects its cost to $300. The question doesn't return, and the margin's "Ruled a different receipt" gives no cost. Both grants close with $300 accepted.
- **A grantee can be asked again for money that they've returned.** A closes with $600 accepted, and returns $400. To cut that line to $500, an admin has to mark the money as not returned, and reopen the grant. Once it's closed again, A reads "Please return $500.00", though they owe $100. There's no way to mark part of it as returned.
- **"Amount to accept" can change while the reviewer writes her reason.** A and B each claim $200 of a $300 receipt, and A's is accepted. She presses "Accept up to $100.00…" on B's, and types "We can pay $100 of this." Meanwhile A's line is reconsidered from another screen. Her amount becomes 200.00 with no message, and $200 is accepted with that reason.
- **Two grantees who shop at one store on one day have one receipt.** The form asks for the date if there's no number. A gives Costco "Mar 9, 2027" for $80, which is accepted, and B gives the same for $25. A then can't be closed, B has no room, and there's no "Different". Both can be paid only if one is queried and rewords a line that was right.
- **Correcting a cost leaves the old one as the claim.** A grantee types 30 as the full cost, and "Part this grant paid" fills itself in. They correct the cost to 300 and press Enter. The line claims $30.
- **A grant can be closed over a finished draft.** A has listed $1,000, and hasn't sent it. The reviewer can't tell, and closes without a report. A then sees its lines with no "Not sent" mark, under "Please return $1,000.00", and nothing says why.
- **A reviewer can shut out an auditor, or let back in one whom an admin has disabled.** NOTES.md says only that she invites them.
