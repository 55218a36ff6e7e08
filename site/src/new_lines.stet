// The lines that a grantee is adding to a report that has been sent.
import calls
import icons { Icon }
import locale
import widgets/dialog
import ../../share/money { Money, dollars }
import ../../share/sender { Sender }
import ../../src/grant { Invitation }
import ../../src/report { NewLines, OwnLine }
import ./draft_report { DraftLine, NewExpenseForm, SenderFields, check_nothing_left_typed }
import ./ledger { BlankEntry, Entry, Ledger, TotalRow }

pub view InvitationNotice(invitation: Invitation) {
  <div class="card stack invitation" role="status">
    <h2>"The foundation invites more lines, by {locale.date(invitation.due)}"</h2>
    <p class="written">{invitation.message}</p>
    <p>
      <a href="#new-lines">"Add them below"</a>
      ", or tell us there that you have nothing to add."
    </p>
  </div>
}

pub view InvitedLines(code: Text, new: NewLines) {
  <h2 id="new-lines">"New lines"</h2>
  <Ledger label="New lines">
    for line in new.lines {
      <DraftLine code={code} line={line} marks_draft={true}/>
    }
    if new.lines.is_empty() {
      <BlankEntry>"Nothing new is listed yet. Add a receipt below."</BlankEntry>
    }
    view totals() {
      <TotalRow label="Total of the new lines" claimed={total_of(new)}/>
    }
  </Ledger>
  <div class="columns">
    <NewExpenseForm code={code}/>
    <SendMoreForm code={code} new={new}/>
  </div>
}

// What's left of an invitation that was withdrawn.
pub view KeptLines(lines: List<OwnLine>) {
  <hgroup>
    <h2>"Lines that weren't sent"</h2>
    <p>
      "These aren't in the totals. You can change and send them if the foundation invites more lines again."
    </p>
  </hgroup>
  <Ledger label="Lines that weren't sent">
    for line in lines { <Entry line={line} marks_draft={true}/> }
  </Ledger>
}

view SendMoreForm(code: Text, new: NewLines) {
  live decision = calls.deciding_on(new)

  action send(sender: Sender) {
    skip if running

    check_nothing_left_typed()
    question = if new.lines.is_empty() { "Send “nothing to add”?" } else { "Send the new lines?" }
    if await dialog.confirm(question, what_is_sent(new), accept: "Send it") {
      await Server.report.send_more(code, @decision.seen, sender)
    }
  }

  <form class="card" on.submit={send(form)}>
    <SenderFields/>
    <footer>
      <button>
        <Icon name={icons.send}/>
        if new.lines.is_empty() { "Send “nothing to add”" } else { "Send the new lines" }
      </button>
    </footer>
  </form>
}

fn total_of(new: NewLines) -> Money { new.lines.sum(line => line.expense.claimed) }

fn what_is_sent(new: NewLines) -> Text {
  afterwards = "You can't add more afterwards, unless you're invited again."
  if new.lines.is_empty() { return afterwards }
  "This adds {new.lines.size.with_noun("expense", "expenses")}, for {dollars(total_of(new))}. {afterwards}"
}
