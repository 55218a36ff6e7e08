# Notes

## Open questions
None.

## Rules that must always hold
Who may do what:
- A **grantee** has no account. Their code opens their own report, and the questions and the
  invitation put to it. It never shows staff notes, another grant, another report's cost, a match, or
  that anyone else has claimed the same receipt. It changes only its own report, whoever is signed in.
- An **auditor** signs in, and reads every report that has been sent, with its notes. They change
  nothing, and never see a code.
- A **reviewer** also enters awards, prints letters, decides lines, matches receipts, writes notes,
  invites more lines, withdraws such an invitation, closes grants and invites auditors.
- An **admin** also gives out roles, reopens a closed grant and loads the sample awards.
- Nobody gets an account without being invited.
- An unsent line counts for nothing at the desk, in any figure, margin, list or spreadsheet.

The money, where a receipt means the lines that the program or a reviewer has put together:
- A receipt's cost is the lowest that an accepted or undecided line gives.
- No acceptance, ruling or upgrade takes the amounts accepted against one receipt over its cost, across
  all grants. Only a lower cost that comes later can, and sending or answering is never refused for it.
- No grant is closed while one of its accepted lines is on a receipt with more accepted than its cost.
- No line claims more than its receipt cost, and no more is accepted than the line claims.
- No more is accepted for a grant than its award.
- At closing, accepted spending plus the money to be returned equals the award, to the penny.
- A grant isn't closed while one of its lines awaits a decision or an answer, or while one that's
  accepted has an open near match with a receipt that has money accepted on it.
- No grant is closed while an invitation to add lines is open.
- A closed grant's award and lines don't change.

The review:
- A sent line can be changed only while it's queried, and is never removed. An invitation makes no
  difference to that.
- A line joins a sent report only under an open invitation. With none, its unsent lines can't be
  added to, changed, removed or sent.
- An invitation is made on the sent report of an open grant, which has one open at most. It ends when
  the new lines are sent, or it's withdrawn.
- A report is sent with all its lines, and so are the new lines together. A sent line never becomes a
  draft again.
- A line's questions and answers are never edited or removed.
- Only a reviewer accepts, disallows or queries a line.
- A line that has a near match isn't accepted until a reviewer has said whether they're one receipt.
- Accepting lines together never accepts one that has something in its margin.
- "Unmatch" parts only the wording that the reviewer chose, or one of just two, and undoes no
  acceptance.
- Nobody decides on a line that has changed since they saw it, or closes a grant on figures that have.
- Nobody sends new lines, or withdraws an invitation, unless the invitation is the one that they saw.
  Sending also needs the new lines to be as they saw them, whatever has become of the earlier ones.
- A reason that the reviewer typed is never replaced or added to.
- A reason that's filled in was true when the line was accepted. It's worked out from that grant's own
  report alone, and makes no difference to what can be accepted or is to be returned.
- A reason that's filled in never tells of someone else's claim, or of a match.
- Nothing in a grant's daybook is edited or removed.

## Other rules that a user would notice
- Two lines are on one receipt if their supplier and number are the same, apart from case, accents,
  spacing, punctuation and words such as "The" and "LLC". That includes two lines of one report.
  If spacing makes or hides such a word, as in "Co-op" and "Coop", they're a near match instead.
  If they're really two receipts, a query parts them.
- Numbers that differ only in spacing or punctuation, but read as different days, are different
  numbers that are one slip apart, as 1/12/2027 and 11/2/2027 are. If only one of them reads as a
  date, they're a near match.
- In data from an earlier release, such numbers are parted as the server starts, which may raise a
  question in the margin. If their receipt had been matched with another wording they all stay on it,
  and "Unmatch" parts them.
- Two lines are a near match in just these ways, so some receipts are missed, as README.md says.
  Disallowed and withdrawn lines aren't compared.
  - A similar supplier and the same number apart from a prefix, at any cost.
  - The same cost and number, of three characters or more, under any name.
  - The same cost, names that begin alike, and one date for a number, in any spellings that it reads.
  - In different reports, the same full cost of $10.00 or more, names that begin alike, and numbers of
    three characters or more that are one slip apart. Lines that weren't sent together count as being
    in different reports.
- A prefix is all that comes before the first digit from 1 to 9. Leading zeros count toward a number's
  three characters, and a prefix's letters don't. A number with no such digit is taken whole.
- Names begin alike if they're the same or share their first four letters, or if one has just three
  and the other starts with it.
- A slip is one character that's wrong, missing or swapped with the next, but not a different last
  one. It's looked for both with leading zeros and without, so 042 is a slip from 1042, and 0042 from
  024. Between two dates, it's looked for only without them.
- A number reads as a date if it's a month and a day, with or without a year, set apart and with no
  other words but "of" or an ending such as "th". In figures the month comes first, unless it's over 12.
- In such a date a month's name isn't a prefix, so "Jan 1" and "Feb 1" are only a slip apart. Two that
  name their months, and differ in both month and day, raise no question. In a number that doesn't
  read as a date it can be one, so "Jan 2027" and "Feb 2027" from one supplier are a near match.
- A near match that's new in a release holds up acceptance and closing like any other. It undoes no
  acceptance, and reopens no grant.
- A reviewer can rule any two sent lines one receipt, in any grants, open or closed, whether or not
  they're a near match. She sees the other's grantee, supplier, number and cost before she confirms.
  A draft's line can't be chosen, or told from one that doesn't exist.
- A ruling covers any line with those wordings, then or later and at any cost, and so not one that's
  corrected to another wording. It goes in the daybook of the grant that it was made from, and can be
  taken back from the margin. It's refused if either line has changed since it was seen. Two lines
  can't be ruled the same while more than the cost is accepted between them.
- If a receipt's sent lines have three or more wordings, "Unmatch" shows each with its grantee,
  supplier and number, and she chooses one or cancels. Every line with that wording leaves, and the
  rest stay one receipt. It goes in the daybook of the line that was shown, which is the page's own
  report's wherever that has the wording. It's refused if that line has changed or left the receipt.
- With two wordings, "Unmatch" asks nothing, and is refused if a third has joined unseen.
- Taking back a ruling undoes no acceptance and reopens no grant. If the lines are a near match, the
  question returns to the margin. But if they were ruled different before they were matched,
  "Unmatch" brings back that ruling instead.
- "Claimed altogether" counts every sent line but a withdrawn one. "Too much" counts what's accepted
  and what's undecided. The margin names up to six other claims, three open questions, and every
  ruling of "Different" on a near match. One on lines that aren't a near match now is kept, unseen.
- A grant that's held up by a lower cost is listed as "To review", and its page says which line and
  why. A grant that's already closed stays so.
- A disallowed line's cost is no limit. The margin goes on giving it, as long as an accepted or
  undecided line gives a higher one.
- A line can be accepted in part, and any decision can be changed until the grant is closed.
- A code shows its own lines' decisions and reasons, as soon as they're made.
- If a reviewer accepts all of a line's room, which is less than it claims, and gives no reason or only
  spaces, one is filled in. No other decision gets one, and nor does one from an earlier release.
  - If the award was the limit, or both allowed the same: "Only $150.00 of the award was left."
  - If the receipt was: "This receipt's cost is given as $300.00, and $200.00 of it had already been
    accepted." That leaves out the line's own amount, and ends after the cost if nothing had been
    accepted. It's given only if the report's own sent lines with that wording account for both figures.
    Otherwise the reason stays blank, like that of any other part acceptance.
- A filled-in reason keeps its figures until the line is reconsidered or decided again.
- Grantees get no mail. They see a question or an invitation when they next enter their code, so the
  desk shows the latest contact that they sent, even with "nothing to add".
- Lines with nothing in the margin and no past question can be accepted together. One that has changed
  by its turn, or has anything in its margin by then, is left as it is. The others are accepted, and a
  notice names those that were left, until it's dismissed.
- In answering, a grantee may correct the line or withdraw it. A query reopens a withdrawn line.
- A report may be late, be empty, or list more than the award. It can have up to 300 lines, sent or
  not, and a removed line's number isn't used again.
- An invitation has a message of up to 1,000 characters and a due date, which may be any day. Its
  lines may be late, and sending none means "nothing to add". A grant may have any number in turn.
- While one is open, the grant is "Awaiting more lines", unless it's "To review" or "Awaiting an
  answer". At any of those stages, it's "Overdue" from the day after the invitation's date. A list
  that's left open goes by the day that it was opened.
- A grantee's new lines are totalled apart from those already sent. If the invitation is withdrawn
  they're kept for the next one, marked "Not sent", outside the totals, and don't hold up closing.
- With no invitation, a sent report tells its grantee to ask the foundation if they've left something out.
- A new line shows both sides the day that it was added, which is the day that it was sent, and not
  the day that it was typed. The report keeps its first date.
- The daybook has each invitation with its message and date, each withdrawal, and each sending under
  an invitation with its sender and how many lines it had.
- The daybook writes a due date as "Mar 15, 2027", in old entries too.
- A grant can be closed with no report, and the whole award is then owed back. It can't be reopened
  while its money is marked as returned.
- An award can be amended while it's open, but not to less than has been accepted. It can't be deleted.
- A code forgives case, spacing, and O, I or L for a digit. It works until it's replaced, even after
  closing. The browser keeps it only until the tab is closed or the grantee leaves the report.
  Leaving also discards whatever was typed and not saved.
- A reviewer may use a code, and so read a draft, or send and answer. "The grantee" in a daybook means
  whoever used the code.
- Amounts are US dollars.
