# Accounting for the Grant

This web app helps a community foundation close out its small grants. Each grantee reports how their award was spent, and a reviewer decides which expenses to accept. Whatever isn't accepted is to be returned. One choir or food pantry often holds several grants, so the app also notices when one receipt is claimed against more than one, and stops it from being paid for more than it cost.

A grantee needs no account. They enter the code on their award letter, list each expense as a line of their report, and send it. Staff sign in to the desk, where a report looks like a page of an account book, and its margin shows who else has claimed each receipt. A reviewer accepts, disallows or queries each line, and only a queried line reopens for the grantee. She can also invite them to add lines that they left out. Each grant has a daybook of who did what, which no grantee sees.

Lines that give the same supplier and receipt number have one *wording*, and count as one receipt. Lines that only look alike are a *near match*, and neither can be accepted until a reviewer has ruled on them. She can *match* any two lines to make them one receipt, and can unmatch them again. NOTES.md has the exact rules.

## Starting it
It needs Stet, and Node 22.15 or later. Run this in the project's folder:

    ADMIN_EMAIL=you@example.com ADMIN_PASSWORD=a-long-password stet run --watch

Then sign in at http://127.0.0.1:8081/desk with that address and password. Other staff join by invitation, from **People**, and `stet run` prints the mail. Admins can demote or disable each other.

Awards can't be removed, so keep real ones apart from those that you try things on. The setting DATA names the folder that the book is saved in.

## An example
A choir and a food pantry each claim $200 of one $300 receipt for a hall. Begin with an empty book.

1. At the desk, press **New award**, and enter the first of these with any due date. Copy the code from the letter that follows. Go back to **Grants**, and do the same for the second.

   | Grantee | What it's for | Award |
   |-|-|-|
   | Riverside Choir | Spring concert | 1000 |
   | Eastside Pantry | Harvest supper | 500 |

2. In another tab, open http://127.0.0.1:8081/ and enter the choir's code. Add its two expenses, give any name and phone number, and press **Send the report** and **Send it**. Press **Leave this report**, and do the same with the pantry's code.

   | Report | Supplier | Receipt number | Full cost | Part this grant paid |
   |-|-|-|-|-|
   | Choir | St Mark's Hall | 231 | 300 | 200 |
   | Choir | Hale Printers | 2041 | 450 | 450 |
   | Pantry | St. Marks Hall | #231 | 300 | 200 |

3. Back at the desk, open **Riverside Choir**. The margin beside the hall says "$400.00 claimed altogether, of a receipt for $300.00. That's $100.00 too much." Press **Accept** on both lines.
4. Press **Close the grant**. It says "$650.00 accepted and $350.00 to be returned make up the award of $1,000.00." Press **Close it**.
5. Go back to **Grants**, and open **Eastside Pantry**. The receipt has only $100 left, so press **Accept up to $100.00…** and **Accept this amount**.
6. Close this grant too. It says "$100.00 accepted and $400.00 to be returned make up the award of $500.00."

The list of grants now shows $1,500.00 awarded, $750.00 accepted and $750.00 owed back. The pantry's code shows "This grant is closed. Please return $400.00 to the foundation.", and nothing of the choir's claim. src/example.tests plays these same steps.

To look around a fuller book, start on an empty one and press **Load the sample awards**. Grant no. 2 has the most in its margin, and each grant's **Letter and code** lets you be its grantee.

## Receipts that it can miss
Matching goes by what was typed. In each of these cases the margin shows no near match, and one receipt can be paid twice unless a reviewer matches the lines by hand. NOTES.md has what it does look for.
- **Another number.** The numbers are quite different, or one report gives the number and another the date.
- **A slip under $10.00.** Metro 10412 and Metro 10142 aren't compared at $9.99. Nor is a slip looked for between lines that were sent together, or that give different costs.
- **A short number.** A number of one or two characters isn't found under another name, or with a slip.
- **A prefix that has a digit from 1 to 9.** INV-2027-0412 isn't compared with 0412, or A1B-2041 with 2041.
- **A date that it can't read.** That's one with a weekday, a time or "the", or with no gaps: "Tue Mar 9, 2027", "3/9/27 2:14pm", "the 9th of March 2027" or 20270309.
- **A date in figures with the day first.** Up to the 12th it reads the month first, so it takes 09/03/2027 for September, and not for "9 March 2027".
- **One date in two spellings.** It's missed if the costs differ or the names don't begin alike. The costs differ when a grantee gives their share as the full cost.
- **A correction to a matched line.** A ruling goes by the wording, so a line that's corrected from Costco to Costco Wholesale leaves its match with no warning.
- **A near match of a disallowed or withdrawn line.** Those aren't compared, even if they're matched with a line that was paid.
- **An old ruling of "Different".** It still holds after a cost is corrected to match. It also comes back, in place of the open near match, if the lines are matched and then unmatched.

Nothing can tell that a lone receipt's cost is false.

## Other limits
Reviewing:
- **Rent that's numbered by month needs many rulings.** "Jan 2027" and "Feb 2027" aren't read as dates, so from one supplier they're a near match, and a year of them takes 66 rulings of "Different". Ask for whole dates, such as "Jan 1, 2027".
- **Two receipts can be taken for one.** If two grantees shop at one store on one day, and both give that date as the number, they share a receipt and the lower cost is its limit. There's no "Different" for lines with one wording, so query one and have it reworded.
- **"Amount to accept" can change while a reason is typed.** If another screen changes what's left for the line, the field takes the new amount with no message. Check it just before you accept.
- **A grantee who is cut short by another grant's claim is given no reason.** One that was filled in would tell them of that claim, and the form doesn't warn that it will be blank. The same goes for a line that's cut short by a match.

The desk's lists:
- **Searching "Shared receipts" can miss a receipt.** It goes by the supplier and number on the receipt's first line, and not by its other wordings. Search for the grantee instead.
- **"Overdue" doesn't appear on a list that's left open.** The list goes by the day that it was opened, so reload it each day.
- **A closed grant isn't flagged if its receipt turns out to have cost less.** Its margin shows the lower cost, but the list of grants doesn't mark it. Once that line is disallowed, "Shared receipts" shows nothing too much either.

Reporting and closing:
- **A corrected cost keeps its old claim.** "Part this grant paid" fills itself in only once. A grantee who types 30 as the full cost, and corrects it to 300, still claims $30 unless they change that too.
- **A grant can be closed over a finished draft.** The desk can't see a report that hasn't been sent. Its grantee then sees their lines under a request for the whole award, and nothing says why.
- **Money is asked for again after reopening.** A grant is reopened only once its money is marked as not returned, and part of it can't be marked. A grantee who has returned $400, and is then cut by another $100, reads "Please return $500.00".

Access:
- **A reviewer can act as a grantee,** since she prints the letters. With a code she can read a draft, send it or answer a query, and the daybook then says "The grantee".
- **A reviewer can disable an auditor,** or let back in one whom an admin has disabled.

## What's proved, and what's only tested
The proofs are about the server. Two gaps run through them all:
- **A "receipt" below means the lines that the program, or a reviewer, has put together.** Which lines those are, and which are near matches, is a guess from what was typed, and is only tested. One that it misses, as above, can be paid twice.
- **Most rules say what can't happen.** That a valid request is accepted is only tested.

### Proved of every change
These are also checked before a change is saved (src/rules.stet and src/rules/). Loading the samples calls `skip_proof`, so it's only checked. The upgrade of old data is described further down.

The money:
- No more is accepted against a receipt, across all grants, than the cost that any of its accepted lines gives. A line that's sent later, or disallowed, may give a lower cost.
- No acceptance takes a receipt over the cost that an undecided line gives.
- Two lines with identical suppliers and numbers are on one receipt, whatever their costs or grants. Every line is filed by its supplier and number, and by the matches that are saved for them.
- A grant's accepted total is the sum of its accepted lines.
- A line isn't accepted while it has a near match that nobody has ruled on, among all the accepted and undecided lines.

Closing:
- A grant isn't closed while a line is undecided, or an invitation to add lines is open.
- Nor is it while one of its accepted lines is on a receipt with more accepted than an accepted or undecided line says that it cost.
- Nor is it while the search for receipts that may be paid twice finds one of its lines. That search is only tested.
- A closed grant's award and lines don't change, though a line can still be matched or unmatched.

Reports:
- A line is a draft until it's sent, and never becomes one again.
- A sent line is never removed, and its expense changes only while it's queried.
- A sent report's unsent lines can be added to, changed or removed only while an invitation is open. They join the report only when the grantee answers it, and stay marked with it.
- An invitation is made only on a sent report that has none open. It's never edited, and its number isn't used again. Making, answering or withdrawing it changes no earlier line.
- Any change to a line, apart from which receipt it's on, raises its revision number. That's how a stale screen is noticed.
- Nothing in a daybook is edited or removed, and nor is a question or an answer on a sent line.

Who may do what:
- A change that's made with a code touches no other grant, and no receipt's total. Without a code, only a reviewer or an admin changes a grant, its lines or its daybook. This trusts each of the grantee's calls to hand its code to `use_code`.
- Only a reviewer or an admin makes an award, issues a code, decides a line, matches receipts, invites more lines, withdraws an invitation or closes a grant.
- Only an admin reopens a grant, and not while its money is marked as returned.

### Proved of the calls that exist today
A new call needs a proof of its own.

What a code reveals (src/privacy.stet):
- What a grantee is shown, or refused, depends only on what's saved for their own grant and its lines. Other grants, staff notes, totals and rulings make no difference. That covers opening the report, adding, changing, removing or answering a line, and sending.
- Deciding a line shows them nothing from outside their report, beyond what the reviewer chose and typed. That includes a reason that's filled in. That a note or a match leaves no trace in their report is only tested.
- This says nothing of timing or panics. And the reviewer may have made her decision because of someone else's claim.

Deciding and sending (src/requests.stet). "Saw" means what the page tells the server that it showed:
- A line is decided only if it hasn't changed since the reviewer saw it, though its margin may have. It gets the decision and the amount that she asked for, which is never more than it claims.
- A reason that she types for accepting or disallowing is saved just as she typed it. One is filled in only if she leaves it blank, and accepts less than the line claims.
- A line that's accepted together with others is as she saw it, and is accepted in full. At that moment it has no staff note, and no other sent line is on its receipt. If it's left, nothing changes. That a ruling of "Different" leaves it too is only tested.
- Choosing a wording in "Unmatch" works only if its line is as she saw it, and is on the receipt that she was unmatching. No line that's worded differently changes receipts, and no decision changes. Those last two also hold of "Unmatch" with two wordings (src/filing.stet).
- A grant is closed only on the award and the accepted total that she saw. Accepted spending plus the money to be returned then equals the award, to the penny.
- An invitation is withdrawn only if it's the one that she saw, and no line changes.
- New lines are sent only if they and the invitation are as the sender saw them. That ends the invitation, and puts them all up for review.

### Proved of single functions
Each of these is one step of a request, which another step may still refuse.
- A grant's own record allows each of these exactly when it should (src/grant.stet):
  - It can be closed if it's open and has no invitation.
  - More lines can be invited if it's sent, open and has no invitation.
  - Its award can be amended if it's open and the new sum covers what's accepted.
  - It can be reopened if it's closed and its money isn't marked as returned.
- An acceptance is refused for its receipt exactly when the total would pass the cost on that line, or on another that's accepted or undecided (src/posting.stet).
- A filled-in reason has true figures, whatever other reports claim of the receipt. It's given only for all the room that there was, and a tie goes to the award. One is always found if the award was the limit, or if the receipt was and has only this report's lines, worded alike (src/shortfall.stet). Finding those lines, writing the sentence and saving it are only tested.
- The three functions that give the desk a report's lines, a receipt's lines or one line never give an unsent one (src/access.stet).

### Saved data and new releases
A new release checks the accepted lines' costs, the filing and the totals in the data that it starts with, and won't start if one is wrong.

The one-time upgrade of old data (src/upgrade.stet) is proved to keep the totals right, and within the accepted lines' costs. It's checked, as it's made, to file every line rightly and to change nothing but the filing and the rulings. That it keeps what each ruling meant is only tested, on generated books and on one that an earlier release saved (test/saved_before_dated_keys.py).

### Checked on every save, but not proved of every change
- Each grant balances, and stays within its award.
- No line claims more than its cost, or has more accepted than it claims.
- No ruling or upgrade takes a receipt over the lowest cost that an accepted or undecided line gives.
- Sending a report, or its new lines, leaves none of them a draft.
- Only a reviewer sets someone else's name.

### Only tested
- Tests alone say which wordings count as the same, and which are near matches.
- They check that matching joins the right lines, that an unmatched wording does leave, and that both cover later lines. They check that "Unmatch" asks, and shows every wording, when there are three or more, and that any other ruling is refused if either line has changed.
- They check that a valid request is accepted. src/model.tests plays long random reviews, with every kind of step on a report, an invitation, a ruling or a closing, and expects the server to allow, refuse and show just what a plain model does.
- They check that a wrong or replaced code opens nothing, and that no other route that a grantee can reach gives anything away.
- They check that the desk's screens show nothing of an unsent line, that one can't be matched or told from a line that doesn't exist, and that an auditor sees no code.
- test/large_book.py checks that the desk's screens stay quick with a report of 300 lines, in the slowest kinds that we could think of.
- The scripts test/saved_before_*.py check that data which four earlier releases saved still opens as it should.
- The figures in the margin, the lists and the spreadsheet are only tested. So are what the daybook says, the day on a new line, everything on the page, and what happens with other stale screens, races, lost replies and restarts.

The proofs take Stet's store on trust, and are about calls that return. Codes are saved as they are, so that a letter can be printed again, so guard the data folder and its backups.

## Finding your way
    stet prove              # proves the claims
    stet test --scripts     # runs the tests, and the built server too
    stet accept             # records the stored types, after they change

- src/state.stet is what's saved. Its parts say who may read it (access), what must stay true (rules) and how it changes (bookkeeping, posting, filing, near_matches and upgrade). The part matcher finds near matches for whole screens, and for closing. The parts privacy and requests are only proofs.
- src/rules/ has a file for each subject's rules, and beside it the tests that break them.
- src/report.stet is all that a grantee can call. src/routes.stet lists the other files of queries and mutations.
- src/wording.stet and src/receipt_date.stet say which lines are worded alike, and src/likeness.stet which are near matches. src/shortfall.stet says why a line was cut short.
- site/ is the page, and share/ has what both sides use.
- The tests are in src/, in a .tests file for each subject, and those in test/ run the built server.

The page uses Stet's look, data tables, dialogs, comboboxes, toasts and icons. The account book is a list and not an extra/data_table, because its lines keep their order and hold threads, forms and margin notes, with totals ruled off beneath. A grantee's name is a plain field and not a combobox, since nothing is grouped by it.

## Putting it online
Stet's pages are experimental, and `stet doc KNOWN.pages` lists their known bugs.

For a hosting service, run `stet release --verify --target x86_64-linux-gnu` and then `stet deploy docker`, which adds a Dockerfile and out/backup. Ship everything in out/, and give it these settings. `stet doc DEPLOY BACKUPS` has the rest.
- HOST=0.0.0.0 serves other machines, and PORT is 8080 by default. HOSTS lists the names that people call it by, separated by commas, such as notes.example.com or a router's nas.lan or nas.fritz.box. The server refuses any other, apart from an address or a local name such as localhost.
- STET_BEHIND_PROXY=https says that a proxy in front of it handles TLS. With no proxy, as on a local network, set it to `none`. Passwords and cookies then travel unencrypted.
- DATA is the folder that it saves in, which has to be on a disk that lasts. After the first start, set DATA_THERE=1, so that it won't start empty if that disk is missing. Back it up with `out/backup --from FOLDER --to NEW_FOLDER`, and never with cp.
- Back up before you start a newer release on your data, since an older one may not open what that saves. If the newer one finds more near matches, an open grant may go back to "To review". No acceptance is undone, and a closed grant stays closed and shows them only in its margin.
- The oldest data took dates such as 1/12/2027 and 11/2/2027 for one number. The server parts those as it first starts, which may leave a near match in the margin. If their receipt had been matched with another wording they all stay on it, until "Unmatch" parts them.
- ADMIN_EMAIL and ADMIN_PASSWORD add an admin. Use an address that's yours, since its mail can reset the password. If no admin can sign in, a new address adds another.
- SMTP is the mail relay's HOST:PORT, and SMTP_LOGIN is user:password@HOST if it needs a login. MAIL_FROM is the sender's address, and SITE_URL is where a mail's links lead.
