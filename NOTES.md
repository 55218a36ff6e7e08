# Notes

## Open questions
None.

## Rules that must always hold
Who may do what:
- A **grantee** has no account. Their code opens their own report, and the questions and the
  invitation put to it. It never shows staff notes, another grant, another report's cost, a match, or
  that anyone else has claimed the same receipt. It changes only its own report, whoever is signed in.
- An **auditor** signs in, and reads every report that has been sent, with its notes. They change
  nothing, and never see a code.
- A **reviewer** also enters awards, prints letters, accepts, disallows and queries lines, matches
  receipts, writes notes, invites more lines or withdraws that, closes grants and invites auditors.
- An **admin** also gives out roles, reopens a closed grant and loads the sample awards.
- Nobody gets an account without being invited.

The money, where a receipt means the lines that the program or a reviewer has put together:
- No acceptance, ruling or upgrade takes the amounts accepted against one receipt, across all grants,
  over its cost. That's the lowest that an accepted or undecided line gives. Only a lower cost that
  comes later can, and sending or answering is never refused for it.
- No line claims more than its receipt cost, and no more is accepted than the line claims.
- No more is accepted for a grant than its award.

Reports:
- A report is sent with all its lines. An unsent line counts for nothing at the desk, in any figure,
  margin, list or spreadsheet.
- A sent line can be changed only while it's queried. It's never removed, and never a draft again.
- A sent report's unsent lines can be added to, changed, removed or sent only while an invitation is
  open. One is made on the sent report of an open grant, which has one open at most. It ends when the
  new lines are sent, all together, or when it's withdrawn.
- Nothing in a grant's daybook is edited or removed, and nor are a line's questions and answers.

The review:
- A line that has a near match isn't accepted until a reviewer has said whether they're one receipt.
- Accepting lines together never accepts one that has something in its margin.
- "Unmatch" parts only the wording that the reviewer chose, or one of just two. Neither that nor taking
  back "Different" undoes an acceptance or reopens a grant.
- A reason that the reviewer typed is never replaced or added to. One that's filled in was true when
  the line was accepted, and changes no figure. It's worked out from that grant's own report alone, so
  it never tells of someone else's claim, or of a match.
- Nobody decides or rules on a line, closes a grant, sends new lines or withdraws an invitation if what
  they saw has changed. That's the line or both lines, the grant's figures, or the invitation. For
  sending it's the new lines too, but not the earlier ones.

Closing:
- A grant isn't closed while:
  - one of its lines awaits a decision or an answer;
  - an invitation to add lines is open;
  - one of its accepted lines is on a receipt with more accepted than its cost; or
  - one of its accepted lines has an open near match with a receipt that has money accepted on it.
- At closing, accepted spending plus the money to be returned equals the award, to the penny.
- A closed grant's award and lines don't change. It stays closed until an admin reopens it, which they
  can't while its money is marked as returned.

## Other rules that a user would notice
Wordings:
- Two lines have one wording, and so one receipt, if their supplier and number are the same, apart from
  case, accents, spacing, punctuation and words such as "The" and "LLC". That includes two lines of one
  report. If spacing makes or hides such a word, as in "Co-op" and "Coop", they're a near match instead.
- Numbers that differ only in spacing or punctuation, but read as different days, are different
  numbers that are one slip apart, as 1/12/2027 and 11/2/2027 are. If only one of them reads as a
  date, they're a near match.

Near matches:
- Two accepted or undecided lines are a near match in just these four ways:
  - **The same number,** apart from a prefix, from a similar supplier and at any cost.
  - **Another name,** for the same cost and the same number, of three characters or more.
  - **The same date** for a number, in any spellings that it reads, with the same cost and names that
    begin alike.
  - **A slip in the number,** of three characters or more, with the same full cost of $10.00 or more and
    names that begin alike. That's only between lines that weren't sent together.
- A prefix is all that comes before the first digit from 1 to 9. Leading zeros count toward a number's
  three characters, and a prefix's letters don't. A number with no such digit is taken whole.
- Names begin alike if they're the same or share their first four letters, or if one has just three
  and the other starts with it.
- A slip is one character that's wrong, missing or swapped with the next, but not a different last
  one. It's looked for both with leading zeros and without, so 042 is a slip from 1042, and 0042 from
  024. Between two dates, it's looked for only without them.
- A number reads as a date if it's a month and a day, with or without a year, set apart and with no
  other words but "of" or an ending such as "th". In figures the month comes first, unless it's over 12.
- In such a date a month's name isn't a prefix, so "Jan 1" and "Feb 1" are only a slip apart. Two that
  name their months, and differ in both month and day, aren't a near match.

Rulings:
- A reviewer can match any two sent lines, in any grants, open or closed, whether or not they're a near
  match. She sees the other's grantee, supplier, number and cost before she confirms.
- A ruling covers any line with those wordings, then or later and at any cost. It goes in the daybook
  of the grant that it was made from. It can be taken back from the margin, and a near match is then
  open again.
- With two wordings on a receipt's sent lines, "Unmatch" asks nothing, and is refused if a third has
  joined unseen. With three or more, it shows each with its grantee, supplier and number, and she
  chooses one or cancels. Every line with that wording leaves, and the rest stay one receipt. It goes in
  the daybook of the line that was shown, which is the page's own report's wherever that has the
  wording. It's refused if that line has changed or left the receipt.

The margin and the list of grants:
- "Claimed altogether" counts every sent line but a withdrawn one. "Too much" counts what's accepted
  and what's undecided.
- The margin names up to six other claims, three open near matches, and every ruling of "Different" on
  a near match. One on lines that aren't a near match now is kept, unseen.
- The margin goes on giving a disallowed line's cost, as long as an accepted or undecided line gives a
  higher one.
- A grant that's held up by a lower cost is listed as "To review", and its page says which line and why.

Deciding:
- A line can be accepted in part, and any decision can be changed until the grant is closed. A code
  shows its own lines' decisions and reasons as soon as they're made.
- If a reviewer accepts all of a line's room, which is less than it claims, and gives no reason or only
  spaces, one is filled in. No other decision gets one, and it keeps its figures until the line is
  reconsidered or decided again.
  - If the award was the limit, or both allowed the same: "Only $150.00 of the award was left."
  - If the receipt was: "This receipt's cost is given as $300.00, and $200.00 of it had already been
    accepted." That leaves out the line's own amount, and ends after the cost if nothing had been
    accepted. It's given only if the report's own sent lines with that wording account for both figures.
- Lines with nothing in the margin and no past question can be accepted together. One that has changed
  by its turn, or has anything in its margin by then, is left as it is. The others are accepted, and a
  notice names those that were left, until it's dismissed.
- In answering, a grantee may correct the line or withdraw it. A query reopens a withdrawn line.

Reports and invitations:
- A report may be late, be empty, or list more than the award. It can have up to 300 lines, sent or
  not, and a removed line's number isn't used again.
- Grantees get no mail. They see a question or an invitation when they next enter their code, so the
  desk shows the latest contact that they sent, even with "nothing to add".
- A grant may have any number of invitations in turn. Each has a message of up to 1,000 characters and
  a due date, which may be any day. Its lines may be late, and sending none means "nothing to add". With
  none open, a sent report tells its grantee to ask the foundation if they've left something out.
- While one is open, the grant is "Awaiting more lines", unless it's "To review" or "Awaiting an
  answer". At any of those stages, it's "Overdue" from the day after the invitation's date.
- A grantee's new lines are totalled apart from those already sent. If the invitation is withdrawn
  they're kept for the next one, marked "Not sent", outside the totals, and don't hold up closing. Once
  it's sent, a new line shows both sides the day that it was sent, and the report its first date.
- The daybook has each invitation with its message and date, each withdrawal, and each sending under
  an invitation with its sender and how many lines it had. It writes a due date as "Mar 15, 2027".

Awards and codes:
- An award can be amended while it's open, but not to less than has been accepted. It can't be deleted.
- A grant can be closed with no report, and the whole award is then owed back.
- A code forgives case, spacing, and O, I or L for a digit. It works until it's replaced, even after
  closing. The browser keeps it only until the tab is closed or the grantee leaves the report.
  Leaving also discards whatever was typed and not saved.
- Amounts are US dollars.
