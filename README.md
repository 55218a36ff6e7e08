# Accounting for the Grant

A public spending report for small grantees, and a private review desk that notices when one receipt is claimed against several grants.

A grantee opens `/`, enters the code on their award letter, lists their receipts and sends the report. At `/desk` a reviewer reads it in a ruled account book, whose margin shows who else has claimed each receipt. If it has missed one, **Match…** lets her pick the other line. She accepts, disallows or queries each line, and then closes the grant. If she cuts a line short for want of room and gives no reason, one is filled in, unless it would tell the grantee of someone else's claim or of a match. If something was disallowed or left out, **Invite more lines…** lets the grantee add to a sent report, without reopening the rest. NOTES.md has the rules.

Each grant has a daybook of who did what. "The grantee" there means whoever used the code, who may be a reviewer, since they print the letters.

## Starting it
It needs Stet, and Node 22.15 or later.

    ADMIN_EMAIL=you@example.com ADMIN_PASSWORD=a-long-password stet run --watch

Sign in at http://127.0.0.1:8081/desk and press **Load the sample awards**. Grant no. 2 has the most in its margin. To be a grantee, open any grant's **Letter and code**, and enter that code at `/`. The samples can't be removed, so use another DATA folder for real awards.

Staff join by invitation, from **People**, and `stet run` prints the mail. Admins can demote or disable each other.

    stet prove              # proves the claims
    stet test --scripts     # runs the tests, and the built server too
    stet accept             # records the stored types, after they change

## What's proved, and what's only tested
**Proved for every change but two:** the upgrade, which is described below, and loading the samples, which calls `skip_proof` and only loads fixed data. They're also checked before a change is saved, including the samples (src/rules.stet):
- The amounts accepted on the lines that are filed under one receipt never add up to more than the cost that any of those accepted lines gives. A line that's sent later, or disallowed, may give a lower one.
- A line isn't accepted, or its accepted amount changed, if its receipt's total would then be over the cost that an undecided line gives.
- Every line is filed under the receipt for its wording, or the one that a reviewer has linked that wording to. So two lines with identical suppliers and numbers are on one receipt, whatever their costs or grants.
- A grant's accepted total is the sum of its accepted lines.
- A line isn't accepted, or its accepted amount changed, while an accepted or undecided line is a near match that nobody has ruled on. The search for those misses no line.
- A change that's made with a code touches only that code's grant, lines and daybook, and no receipt's total. Without a code, only a reviewer or an admin changes any of those. This trusts a mutation to pass `use_code` the code that it was sent, and a reviewer is only held to it by a mutation that does.
- A grant isn't closed while a line is undecided or an invitation to add lines is open, and a closed grant's award and lines don't change, though a line can still be matched with a later one.
- A grant isn't closed while one of its accepted lines is on a receipt with more accepted than the cost that any accepted or undecided line gives.
- A grant isn't closed while the search for receipts that may be paid twice finds one of its lines. That search is only tested.
- A sent line is never removed, and its expense changes only while it's queried, with or without an invitation. Making, answering or withdrawing one changes no earlier line at all.
- A sent report's unsent lines are added to, changed or removed only while an invitation is open. One joins the report only in the sending that ends that invitation, and is marked with it for good.
- An invitation is made only on a sent report that has none open, and under a new number. An open one is never edited.
- A line is a draft for as long as its report is unsent, and a sent line never becomes one again. Its revision goes up whenever anything but its filing changes.
- Only a reviewer or an admin makes an award, issues a code, decides a line, matches receipts, invites more lines, withdraws an invitation or closes a grant. Only an admin reopens one, and not while its money is marked as returned.
- Nothing in a daybook is edited or removed, and nor is a question or an answer on a sent line.

A new release also checks the accepted lines' costs, the filing and the totals on the rows that it starts with, and won't start if one is wrong.

The one-time upgrade of saved data (src/upgrade.stet) is proved to keep the totals right, and within the accepted lines' costs. In place of the other rules, it's checked as it's made: it must file every line rightly, and change nothing but the filing and the rulings. That it keeps what each ruling meant is only tested, on generated books and on one that the last release saved (test/old_book.py).

**Proved of the calls that exist today,** so a new one needs a proof of its own:
- A code reveals only its own report (src/privacy.stet). Take any two books that have the same rows for that grant, which include its invitation, however their other grants, lines, notes, totals and rulings differ. Opening the report gets the same reply or refusal in both. So does adding, changing, removing or answering a line, or sending the report or its new lines, which also leaves the two reports the same. That says nothing of timing or panics, and a decision that the grantee is shown may itself have been made because of someone else's claim.
- A filled-in reason reveals nothing else either (src/privacy.stet). If the same decision succeeds in two such books, it leaves the two reports the same, reasons included.
- A reason that's typed for an acceptance or a disallowing is saved just as it was typed. One is filled in only if that's blank, and a line is accepted for less than it claims (src/deciding.stet).
- A decision succeeds only on the revision that the reviewer saw, and saves the status and amount that they asked for, which is never more than the line claims. Closing succeeds only on the award and the accepted total that they saw, and what's to be returned is then the difference (src/deciding.stet).
- Withdrawing succeeds only on the invitation that the reviewer saw, and changes no line. Sending new lines succeeds only on the invitation and the unsent lines that the sender saw. It ends the invitation, and puts every one of them up for review (src/deciding.stet).

**Proved of single functions:**
- Closing a grant's row succeeds exactly when it's open and has no invitation, and accepted spending plus the money to be returned then equals the award. More lines can be invited exactly when it's sent, open and has no invitation. An award can be amended exactly when it's open and the new sum covers what's accepted, and a grant reopened exactly when it's closed and not marked as repaid (src/grant.stet).
- The test of a receipt's room refuses an acceptance exactly when the total would pass the cost on that line, or on another that's accepted or undecided (src/posting.stet).
- A filled-in reason's figures are true of any amount that fits, whatever lines the receipt has besides the report's own. The amount is then all the room that there was, and a tie goes to the award. The limit is always found for such an amount, unless it's the receipt alone and that has such other lines (src/shortfall.stet). Finding the report's lines with that wording, writing the figures as a sentence, and saving that on the line are only tested.
- The three functions that give the desk a report's lines, a receipt's lines or one line never give an unsent one (src/access.stet).

**Checked on every save, but not proved of every change:** that each grant balances and stays within its award, that no line claims more than its cost or has more accepted than it claims, that no ruling or upgrade takes a receipt over the lowest cost that an accepted or undecided line gives, that sending a report or its new lines leaves none of them a draft, and that only a reviewer sets someone else's name.

**Only tested:**
- Which wordings count as the same or as near matches, including between lines that weren't sent together. This is a guess from what was typed. It misses a receipt that's given a quite different number, or its number in one report and its date in another, unless a reviewer matches them by hand. Nothing can tell that a lone receipt's cost is false.
- That a ruling links or parts the wordings that it's about, and covers later lines. That it's refused if either line has changed.
- That a valid request is accepted. src/model.tests plays long random reviews, with every kind of step on a report, an invitation, a ruling or a closing, and expects the server to allow, refuse and show just what a plain model does.
- That no other route that a grantee can reach gives anything away. That the desk's screens show nothing of an unsent line, that one can't be matched or told from a line that doesn't exist, and that an auditor sees no code.
- That the desk's screens stay quick with a report of 300 lines, in the slowest kinds that we could think of (test/large_book.py).
- That data from before invitations, or from before reasons were filled in, opens as it was (test/uninvited_book.py and test/unexplained_book.py).
- The figures in the margin, the lists and the spreadsheet, what the daybook says, the day on a new line, everything on the page, and what happens with other stale screens, races, lost replies and restarts.

The proofs take Stet's store on trust, and are about calls that return. Codes are saved as they are, so that a letter can be printed again, so guard the data folder and its backups.

## Finding your way
- src/state.stet is what's saved. Its parts say who may read it (access), what must stay true (rules) and how it changes (bookkeeping, posting, filing, near_matches and upgrade). The part matcher finds near matches for whole screens, and for closing. The parts privacy and deciding are only proofs.
- src/report.stet is all that a grantee can call. src/routes.stet lists the other files of queries and mutations.
- src/wording.stet, src/receipt_date.stet and src/likeness.stet match receipts. src/shortfall.stet says why a line was cut short.
- site/ is the page, and share/ has the types that both sides use.

The page uses Stet's look, data tables, dialogs, comboboxes, toasts and icons. The account book is a list and not an extra/data_table, because its lines keep their order and hold threads, forms and margin notes, with totals ruled off beneath. A grantee's name is a plain field and not a combobox, since nothing is grouped by it.

## Putting it online
Stet's pages are experimental, and `stet doc KNOWN.pages` lists their known bugs.

For a hosting service, run `stet release --verify --target x86_64-linux-gnu` and then `stet deploy docker`, which adds a Dockerfile and out/backup. Ship everything in out/, and give it these settings. `stet doc DEPLOY BACKUPS` has the rest.
- HOST=0.0.0.0 serves other machines, and PORT is 8080 by default. HOSTS lists the names that people call it by, separated by commas, such as notes.example.com or a router's nas.lan or nas.fritz.box. The server refuses any other, apart from an address or a local name such as localhost.
- STET_BEHIND_PROXY=https says that a proxy in front of it handles TLS. With no proxy, as on a local network, set it to `none`. Passwords and cookies then travel unencrypted.
- DATA is the folder that it saves in, which has to be on a disk that lasts. After the first start, set DATA_THERE=1, so that it won't start empty if that disk is missing. Back it up with `out/backup --from FOLDER --to NEW_FOLDER`, and never with cp.
- Back up before you first start this release on older data. An earlier release can't open what it saves, and if the data is from before dates were told apart, it refiles every line as it starts.
- ADMIN_EMAIL and ADMIN_PASSWORD add an admin. Use an address that's yours, since its mail can reset the password. If no admin can sign in, a new address adds another.
- SMTP is the mail relay's HOST:PORT, and SMTP_LOGIN is user:password@HOST if it needs a login. MAIL_FROM is the sender's address, and SITE_URL is where a mail's links lead.
