# Notes

## Open questions
- **What is a receipt's cost when two reports disagree?** The foundation never sees the paper, so the
  lowest cost is the limit until its line is corrected, withdrawn or disallowed.
- **Can two receipts have the same supplier and number?** They count as one here, and nobody can
  overrule that. If they really are two, query a line and ask for the date to be added to its number.
- **Can a grantee add an expense after sending the report?** No, since only queried lines reopen.
- **Does a code show what was decided?** Yes. We took a line's outcome, and a reason that the reviewer
  writes for the grantee, to be part of "its own report".
- **Which currency?** US dollars.

## Rules that must always hold
Who may do what:
- A **grantee** has no account. Their code opens their own report and the questions put to it. It
  never shows staff notes, another grant, or that anyone else has claimed the same receipt.
- An **auditor** signs in, and reads every report that has been sent, with its notes. They change
  nothing, and never see a code.
- A **reviewer** also enters awards, prints letters, decides lines, writes notes and closes grants.
- An **admin** also gives out roles, reopens a closed grant and loads the sample awards.
- Nobody gets an account without an invitation, and nobody at the desk sees an unsent draft.

The money:
- The amounts accepted against one receipt never exceed its cost, across all grants.
- No line claims more than its receipt cost, and no more is accepted than the line claims.
- No more is accepted for a grant than its award.
- At closing, accepted spending plus the money to be returned equals the award, to the penny.
- A grant isn't closed while one of its lines awaits a decision or an answer.
- A closed grant's award and lines don't change.

The review:
- Once a report is sent, only a queried line can be changed, and no line is added or removed.
- Only a reviewer accepts, disallows or queries a line.
- Nobody decides on a line, or closes a grant, that has changed since they saw it.
- Nothing in a grant's daybook is edited or removed.
