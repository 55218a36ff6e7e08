// A report that has been sent or closed, as its grantee sees it. Only a queried line can be
// changed, and new ones take an invitation.
import calls
import editing { Draft }
import ../../share/expense { Expense, Words }
import ../../share/money { dollars }
import ../../src/report { NewLines, OwnLine, Report }
import ./expense_fields { ExpenseFields }
import ./layout { WordsField }
import ./ledger { BalanceRows, BlankEntry, Entry, Ledger, TotalRow }
import ./new_lines { InvitationNotice, InvitedLines, KeptLines }

pub view SentReport(code: Text, report: Report) {
  live listed = report.lines.filter(line => not is_new(report, line))
  live new_lines = report.lines.filter(line => is_new(report, line))

  <Progress report={report}/>
  if report.invitation is some(invitation) { <InvitationNotice invitation={invitation}/> }
  <Ledger>
    for line in @listed {
      <Entry line={line}>
        if line.status is :queried { <OpenQuestion code={code} line={line}/> }
      </Entry>
    }
    if @listed.is_empty() { <BlankEntry>"No expenses were listed."</BlankEntry> }
    view totals() {
      <TotalRow label="Total" claimed={report.claimed} accepted={report.accepted}/>
      if report.closing is not none {
        <BalanceRows
          award={report.terms.award}
          accepted={report.accepted}
          closing={report.closing}
        />
      }
    }
  </Ledger>
  if report.invitation is some(invitation) {
    <InvitedLines code={code} new={NewLines { invitation, lines: @new_lines }}/>
  } else if report.submission is not none {
    <p class="muted">"If you've left something out, ask the foundation to invite more lines."</p>
    if not @new_lines.is_empty() { <KeptLines lines={@new_lines}/> }
  }
}

// A grant may have been closed with no report, and its drafts are then all that it has to list.
fn is_new(report: Report, line: OwnLine) -> Bool {
  report.submission is not none and line.status is :draft
}

view Progress(report: Report) {
  live questions = report.lines.count(line => line.status is :queried)

  if report.closing is some(closing) {
    if closing.to_return > 0 and not closing.is_repaid {
      <p class="alert warning" role="status">
        "This grant is closed. Please return {dollars(closing.to_return)} to the foundation."
      </p>
    } else {
      <p class="alert success" role="status">
        "This grant is closed, and you owe nothing. Thank you."
      </p>
    }
  } else if @questions > 0 {
    <p class="alert warning" role="status">
      "The foundation has {@questions.with_noun("question", "questions")} for you, marked below."
      if report.invitation is none { " Nothing else needs your attention." }
    </p>
  } else if report.invitation is none {
    <p class="alert" role="status">
      "Thank you. The foundation has your report, and any questions about it will appear here."
    </p>
  }
}

view OpenQuestion(code: Text, line: OwnLine) {
  var is_answering = false

  if @is_answering {
    <AnswerForm code={code} line={line} on.cancel={@is_answering = false}/>
  } else {
    <div class="row actions">
      <button
        class="primary small"
        aria-label="Answer about line {line.number}"
        on.click={@is_answering = true}
      >
        "Answer"
      </button>
    </div>
  }
}

view AnswerForm(code: Text, line: OwnLine, on.cancel) {
  live decision = calls.deciding_on(line)

  // allow(unchecked-edit): the answer is refused if the line has changed since it was seen.
  var draft = Draft.of(line.expense)
  var is_withdrawing = false

  fn answer(expense: Expense, words: Words) {
    await Server.report.answer(
      code,
      @decision.seen,
      if @is_withdrawing { none } else { some(expense) },
      words,
    )
  }

  <form class="line-form" edits={edit @draft} key={line.number} on.submit={await answer(form)}>
    <WordsField label="Your answer" required autofocus/>
    if not @is_withdrawing {
      <p class="muted">"Correct anything here that needs it."</p>
      <ExpenseFields expense={edit @draft}/>
    }
    <label>
      <input type="checkbox" checked={edit @is_withdrawing} on.change={@draft.set(line.expense)}/>
      "Withdraw this line"
    </label>
    <div class="row">
      <button class="primary">"Send the answer"</button>
      <button type="button" class="ghost" on.click={on.cancel()}>"Cancel"</button>
    </div>
  </form>
}
