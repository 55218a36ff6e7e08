// A report that hasn't been sent, in which the grantee can add, change and remove lines.
import calls
import editing { Draft }
import form_state
import icons { Icon }
import widgets/dialog
import ../../share/expense { Expense }
import ../../share/money { dollars }
import ../../share/sender { Sender }
import ../../src/report { OwnLine, Report }
import ./expense_fields { ExpenseFields }
import ./layout { Field }
import ./ledger { BlankEntry, Entry, Ledger, TotalRow }

pub view DraftReport(code: Text, report: Report) {
  <Ledger>
    for line in report.lines { <DraftLine code={code} line={line}/> }
    if report.lines.is_empty() {
      <BlankEntry>"Nothing is listed yet. Add your first receipt below."</BlankEntry>
    }
    view totals() { <TotalRow label="Total" claimed={report.claimed}/> }
  </Ledger>
  <div class="columns">
    <NewExpenseForm code={code}/>
    <SendForm code={code} report={report}/>
  </div>
}

pub view DraftLine(code: Text, line: OwnLine, marks_draft: Bool = false) {
  live decision = calls.deciding_on(line)
  var is_editing = false

  action remove() {
    skip if running

    question = "Remove {line.expense.supplier}, receipt {line.expense.receipt_number}?"
    if await dialog.confirm(question, accept: "Remove it", is_destructive: true) {
      await Server.report.remove_line(code, @decision.seen)
    }
  }

  <Entry line={line} marks_draft={marks_draft}>
    if @is_editing {
      <LineEditor code={code} line={line} on.close={@is_editing = false}/>
    } else {
      <div class="row actions">
        <button class="link" aria-label="Change line {line.number}" on.click={@is_editing = true}>
          "Change"
        </button>
        <button class="link" aria-label="Remove line {line.number}" on.click={remove()}>
          "Remove"
        </button>
      </div>
    }
  </Entry>
}

view LineEditor(code: Text, line: OwnLine, on.close) {
  var draft = Draft.of(line.expense)

  <dialog.AlertDialog aria-label="Change this expense" on.close={on.close()}>
    <h2>"Change this expense"</h2>
    <form
      edits={edit @draft}
      key={line.number}
      on.submit={
        await Server.report.change_line(code, line.number, form)
        on.close()
      }
    >
      <ExpenseFields expense={edit @draft}/>
      <footer>
        <button type="button" on.click={on.close()}>"Cancel"</button>
        <button class="primary">"Save"</button>
      </footer>
    </form>
  </dialog.AlertDialog>
}

pub view NewExpenseForm(code: Text) {
  var draft = Draft<Expense>.blank()

  <form
    id="new-expense"
    class="card wide"
    edits={edit @draft}
    key={0}
    on.submit={
      await Server.report.add_line(code, form)
      form.reset()
      Window.focus("new-supplier")
    }
  >
    <hgroup>
      <h2>"Add an expense"</h2>
      <p>
        "If a receipt has no number, use its date, as in “Jan 12, 2027”. If other money paid for some of it, still give its full cost."
      </p>
    </hgroup>
    <ExpenseFields expense={edit @draft} id="new-supplier"/>
    <footer>
      <button type="button" class="ghost" on.click={form.reset()}>"Clear"</button>
      <button class="primary"><Icon name={icons.plus}/>"Add to the report"</button>
    </footer>
  </form>
}

view SendForm(code: Text, report: Report) {
  live decision = calls.deciding_on(report.lines)

  action send(sender: Sender) {
    skip if running

    check_nothing_left_typed()
    if await dialog.confirm("Send the report?", what_is_sent(report), accept: "Send it") {
      await Server.report.send(code, @decision.seen, sender)
    }
  }

  <form class="card" on.submit={send(form)}>
    <SenderFields/>
    <footer><button><Icon name={icons.send}/>"Send the report"</button></footer>
  </form>
}

pub view SenderFields() {
  <hgroup>
    <h2>"When everything is listed"</h2>
    <p>"Tell us whom to contact if we have a question."</p>
  </hgroup>
  <Field label="Your name" name="name" autocomplete="name" required/>
  <Field label="Email or phone" name="contact" required/>
}

// Sending takes the form away, so an expense that was typed and not added would be lost.
pub fn check_nothing_left_typed() {
  if form_state.is_dirty("new-expense") {
    fail calls.invalid("There's an expense above that you haven't added. Add it or clear it first.")
  }
}

fn what_is_sent(report: Report) -> Text {
  unspent = report.terms.award - report.claimed
  balance = if unspent > 0 {
    " That leaves {dollars(unspent)} of the award to be returned."
  } else if unspent < 0 {
    " That's {dollars(-unspent)} more than the award, which is the most that can be accepted."
  } else {
    ""
  }

  listed =
    "It lists {report.lines.size.with_noun("expense", "expenses")}, for {dollars(report.claimed)}."
  "{listed}{balance} You can't add to it afterwards, unless the foundation invites you to."
}
