# Accounting for the Grant

A public spending report for small grantees, and a private review desk that notices when one receipt is claimed against several grants.

A grantee opens `/`, enters the code on their award letter, lists their receipts and sends the report. At `/desk` a reviewer reads it in a ruled account book, whose margin shows who else has claimed each receipt. If it has missed one, **Match…** lets her pick the other line. **Unmatch** takes a match back, and asks which wording leaves if there are three or more. She accepts, disallows or queries each line, and then closes the grant. If she cuts a line short for want of room and gives no reason, one is filled in, unless it would tell the grantee of someone else's claim or of a match. If something was disallowed or left out, **Invite more lines…** lets the grantee add to a sent report, without reopening the rest. NOTES.md has the rules.

Each grant has a daybook of who did what. "The grantee" there means whoever used the code, who may be a reviewer, since they print the letters.

## Starting it
It needs Stet, and Node 22.15 or later.

    ADMIN_EMAIL=you@example.com ADMIN_PASSWORD=a-long-password stet run --watch

Sign in at http://127.0.0.1:8081/desk and press **Load the sample awards**. Grant no. 2 has the most in its margin. To be a grantee, open any grant's **Letter and code**, and enter that code at `/`. The samples can't be removed, so use another DATA folder for real awards.

Staff join by invitation, from **People**, and `stet run` prints the mail. Admins can demote or disable each other.

    stet prove              # proves the claims
    stet test --scripts     # runs the tests, and the built server too
    stet accept             # records the stored types, after they change

## Receipts that it can miss
Matching goes by what was typed. In each of these cases the margin raises no question, and one receipt can be paid twice unless a reviewer matches the lines by hand. NOTES.md has what it does look for.
- **Another number.** The numbers are quite different, or one report gives the number and another the date.
- **A slip under $10.00.** Metro 10412 and Metro 10142 aren't compared at $9.99. Nor is a slip looked for between lines that were sent together, or that give different costs.
- **A short number,** of one or two characters, under another name or with a slip.
- **A prefix that has a digit from 1 to 9,** as in INV-2027-0412 and 0412, or A1B-2041 and 2041.
- **A date that it can't read.** That's one with a weekday, a time or "the", or with no gaps: "Tue Mar 9, 2027", "3/9/27 2:14pm", "the 9th of March 2027" or 20270309.
- **A date in figures with the day first,** up to the 12th. It takes 09/03/2027 for September, and not for "9 March 2027".
- **One date in two spellings,** if the costs differ or the names don't begin alike. The costs differ when a grantee gives their share as the full cost.
- **A correction to a matched line.** A ruling goes by the wording, so a line that's corrected from Costco to Costco Wholesale leaves its match with no warning.
- **A near match of a disallowed or withdrawn line.** Those aren't compared, even if they're matched with a line that was paid.
- **An old ruling of "Different".** It still holds after a cost is corrected to match. It also comes back, in place of the question, if the lines are matched and then unmatched.

Nothing can tell that a lone receipt's cost is false.

## What's proved, and what's only tested
The proofs are about the server. Two gaps run through them all:
- **A "receipt" below means the lines that the program, or a reviewer, has put together.** Which lines those are, and which are near matches, is a guess from what was typed, and is only tested. One that it misses, as above, can be paid twice.
- **Most rules say what can't happen.** That a valid request is accepted is only tested.

### Proved of every change
These are also checked before a change is saved (src/rules.stet). Loading the samples calls `skip_proof`, so it's only checked. The upgrade of old data is described further down.

The money:
- No more is accepted against a receipt, across all grants, than the cost that any of its accepted lines gives. A line that's sent later, or disallowed, may give a lower cost.
- No acceptance takes a receipt over the cost that an undecided line gives.
- Two lines with identical suppliers and numbers are on one receipt, whatever their costs or grants. Every line is filed by its supplier and number, and by the matches that are saved for them.
- A grant's accepted total is the sum of its accepted lines.
- A line isn't accepted while it has a near match that nobody has ruled on, among all the accepted and undecided lines.

Closing:
- A grant isn't closed while a line is undecided, or an invitation to add lines is open.
- Nor is it while one of its accepted lines is on a receipt with more accepted than an accepted or undecided line says that it cost.
- Nor is it while the search for receipts that may be paid twice finds one of its lines. That search is only tested.
- A closed grant's award and lines don't change, though a line can still be matched or unmatched.

Reports:
- A line is a draft until it's sent, and never becomes one again.
- A sent line is never removed, and its expense changes only while it's queried.
- A sent report's unsent lines can be added to, changed or removed only while an invitation is open. They join the report only when the grantee answers it, and stay marked with it.
- An invitation is made only on a sent report that has none open. It's never edited, and its number isn't used again. Making, answering or withdrawing it changes no earlier line.
- Any change to a line, apart from which receipt it's on, raises its revision number. That's how a stale screen is noticed.
- Nothing in a daybook is edited or removed, and nor is a question or an answer on a sent line.

Who may do what:
- A change that's made with a code touches no other grant, and no receipt's total. Without a code, only a reviewer or an admin changes a grant, its lines or its daybook. This trusts each of the grantee's calls to hand its code to `use_code`.
- Only a reviewer or an admin makes an award, issues a code, decides a line, matches receipts, invites more lines, withdraws an invitation or closes a grant.
- Only an admin reopens a grant, and not while its money is marked as returned.

### Proved of the calls that exist today
A new call needs a proof of its own.

What a code reveals (src/privacy.stet):
- What a grantee is shown, or refused, depends only on what's saved for their own grant and its lines. Other grants, staff notes, totals and rulings make no difference. That covers opening the report, adding, changing, removing or answering a line, and sending.
- Deciding a line shows them nothing from outside their report, beyond what the reviewer chose and typed. That includes a reason that's filled in. That a note or a match leaves no trace in their report is only tested.
- This says nothing of timing or panics. And the reviewer may have made her decision because of someone else's claim.

Deciding and sending (src/requests.stet). "Saw" means what the page tells the server that it showed:
- A line is decided only if it hasn't changed since the reviewer saw it, though its margin may have. It gets the decision and the amount that she asked for, which is never more than it claims.
- A reason that she types for accepting or disallowing is saved just as she typed it. One is filled in only if she leaves it blank, and accepts less than the line claims.
- A line that's accepted together with others is as she saw it, and is accepted in full. At that moment it has no staff note, and no other sent line is on its receipt. If it's left, nothing changes. That a ruling of "Different" leaves it too is only tested.
- Choosing a wording in "Unmatch" works only if its line is as she saw it, and is on the receipt that she was unmatching. No line that's worded differently changes receipts, and no decision changes. Those last two also hold of "Unmatch" with two wordings (src/filing.stet).
- A grant is closed only on the award and the accepted total that she saw. Accepted spending plus the money to be returned then equals the award, to the penny.
- An invitation is withdrawn only if it's the one that she saw, and no line changes.
- New lines are sent only if they and the invitation are as the sender saw them. That ends the invitation, and puts them all up for review.

### Proved of single functions
Each of these is one step of a request, which another step may still refuse.
- A grant's own record allows each of these exactly when it should (src/grant.stet):
  - Closing, if it's open and has no invitation.
  - Inviting more lines, if it's sent, open and has no invitation.
  - Amending the award, if it's open and the new sum covers what's accepted.
  - Reopening, if it's closed and its money isn't marked as returned.
- An acceptance is refused for its receipt exactly when the total would pass the cost on that line, or on another that's accepted or undecided (src/posting.stet).
- A filled-in reason has true figures, whatever other reports claim of the receipt. It's given only for all the room that there was, and a tie goes to the award. One is always found if the award was the limit, or if the receipt was and has only this report's lines, worded alike (src/shortfall.stet). Finding those lines, writing the sentence and saving it are only tested.
- The three functions that give the desk a report's lines, a receipt's lines or one line never give an unsent one (src/access.stet).

### Saved data and new releases
A new release checks the accepted lines' costs, the filing and the totals in the data that it starts with, and won't start if one is wrong.

The one-time upgrade of old data (src/upgrade.stet) is proved to keep the totals right, and within the accepted lines' costs. It's checked, as it's made, to file every line rightly and to change nothing but the filing and the rulings. That it keeps what each ruling meant is only tested, on generated books and on one that an earlier release saved (test/saved_before_dated_keys.py).

### Checked on every save, but not proved of every change
- Each grant balances, and stays within its award.
- No line claims more than its cost, or has more accepted than it claims.
- No ruling or upgrade takes a receipt over the lowest cost that an accepted or undecided line gives.
- Sending a report, or its new lines, leaves none of them a draft.
- Only a reviewer sets someone else's name.

### Only tested
- Which wordings count as the same, or as near matches.
- That matching joins the right lines, that an unmatched wording does leave, and that both cover later lines. That "Unmatch" asks, and shows every wording, when there are three or more. That any other ruling is refused if either line has changed.
- That a valid request is accepted. src/model.tests plays long random reviews, with every kind of step on a report, an invitation, a ruling or a closing, and expects the server to allow, refuse and show just what a plain model does.
- That a wrong or replaced code opens nothing, and that no other route that a grantee can reach gives anything away.
- That the desk's screens show nothing of an unsent line, that one can't be matched or told from a line that doesn't exist, and that an auditor sees no code.
- That the desk's screens stay quick with a report of 300 lines, in the slowest kinds that we could think of (test/large_book.py).
- That data from before invitations, from before reasons were filled in, or from before three-letter names were compared, opens as it was (test/saved_before_invitations.py, test/saved_before_filled_in_reasons.py and test/saved_before_short_names.py).
- The figures in the margin, the lists and the spreadsheet, what the daybook says, the day on a new line, everything on the page, and what happens with other stale screens, races, lost replies and restarts.

The proofs take Stet's store on trust, and are about calls that return. Codes are saved as they are, so that a letter can be printed again, so guard the data folder and its backups.

## Finding your way
- src/state.stet is what's saved. Its parts say who may read it (access), what must stay true (rules) and how it changes (bookkeeping, posting, filing, near_matches and upgrade). The part matcher finds near matches for whole screens, and for closing. The parts privacy and requests are only proofs.
- src/report.stet is all that a grantee can call. src/routes.stet lists the other files of queries and mutations.
- src/wording.stet, src/receipt_date.stet and src/likeness.stet match receipts. src/shortfall.stet says why a line was cut short.
- site/ is the page, and share/ has the types that both sides use.

The page uses Stet's look, data tables, dialogs, comboboxes, toasts and icons. The account book is a list and not an extra/data_table, because its lines keep their order and hold threads, forms and margin notes, with totals ruled off beneath. A grantee's name is a plain field and not a combobox, since nothing is grouped by it.

## Putting it online
Stet's pages are experimental, and `stet doc KNOWN.pages` lists their known bugs.

For a hosting service, run `stet release --verify --target x86_64-linux-gnu` and then `stet deploy docker`, which adds a Dockerfile and out/backup. Ship everything in out/, and give it these settings. `stet doc DEPLOY BACKUPS` has the rest.
- HOST=0.0.0.0 serves other machines, and PORT is 8080 by default. HOSTS lists the names that people call it by, separated by commas, such as notes.example.com or a router's nas.lan or nas.fritz.box. The server refuses any other, apart from an address or a local name such as localhost.
- STET_BEHIND_PROXY=https says that a proxy in front of it handles TLS. With no proxy, as on a local network, set it to `none`. Passwords and cookies then travel unencrypted.
- DATA is the folder that it saves in, which has to be on a disk that lasts. After the first start, set DATA_THERE=1, so that it won't start empty if that disk is missing. Back it up with `out/backup --from FOLDER --to NEW_FOLDER`, and never with cp.
- Back up before you first start this release on older data. An earlier release can't open what it saves, and if the data is from before dates were told apart, it refiles every line as it starts.
- This release finds near matches that earlier ones didn't, so an open grant may go back to "To review". A closed one stays closed, and shows the question only in its margin.
- ADMIN_EMAIL and ADMIN_PASSWORD add an admin. Use an address that's yours, since its mail can reset the password. If no admin can sign in, a new address adds another.
- SMTP is the mail relay's HOST:PORT, and SMTP_LOGIN is user:password@HOST if it needs a login. MAIL_FROM is the sender's address, and SITE_URL is where a mail's links lead.
