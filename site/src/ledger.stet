// The ruled account book, in which both the grantee and the desk see a report.
import locale
import ../../share/expense { Expense }
import ../../share/money { Money, dollars }
import ../../src/grant { Closing }
import ../../src/line { Message }
import ../../src/report { OwnLine }

// `children` are its entries, and `totals` the rows that are ruled off under them.
pub view Ledger(
  children: view(),
  totals: view(),
  has_margin: Bool = false,
  label: Str = "Expenses",
) {
  <div class="ledger" class.with-margin={has_margin}>
    <div class="ruled headings" aria-hidden="true">
      <div class="folio">"No."</div>
      <div class="particulars">"Supplier and receipt"</div>
      <div class="figure cost">"Full cost"</div>
      <div class="figure claimed">"This grant"</div>
      <div class="figure accepted">"Accepted"</div>
      <div class="margin">"In the margin"</div>
    </div>
    <ol aria-label={label} tabindex="-1">children()</ol>
    totals()
  </div>
}

// `children` are the buttons or the form that go under the line. A draft needs a mark only in a
// report that has been sent.
pub view Entry(line: OwnLine, children: view(), margin: view(), marks_draft: Bool = false, ...li) {
  live expense = line.expense

  <li class="ruled entry" data-status={status_name(line)} tabindex="-1" ...>
    <div class="folio">"{line.number}"</div>
    <div class="particulars">
      <div class="heading">
        <h3>{@expense.supplier}</h3>
        if marks_draft or line.status is not :draft {
          <span class="stamp">{status_label(line)}</span>
        }
      </div>
      <p class="description">
        "Receipt {@expense.receipt_number}"
        if not @expense.description.is_blank() { " · {@expense.description}" }
      </p>
      if line.added_at is some(at) { <p class="added">"Added {locale.moment_date(at)}"</p> }
      if not line.messages.is_empty() { <Thread messages={line.messages}/> }
      if not line.reason.is_blank() { <p class="reason"><b>"Reason: "</b>{line.reason}</p> }
      <div class="controls">children()</div>
    </div>
    <Figure class="cost" label="Full cost" sum={@expense.cost}/>
    <Figure class="claimed" label="This grant" sum={@expense.claimed}/>
    <Figure class="accepted" label="Accepted" sum={settled_sum(line)}/>
    <div class="margin">margin()</div>
  </li>
}

pub view BlankEntry(children: view()) {
  <li class="ruled blank">
    <div class="folio"></div>
    <p class="particulars">children()</p>
    <div class="figure cost"></div>
    <div class="figure claimed"></div>
    <div class="figure accepted"></div>
    <div class="margin"></div>
  </li>
}

pub view TotalRow(label: Str, claimed: Money? = none, accepted: Money? = none, ...div) {
  <div class="ruled total" ...>
    <div class="folio"></div>
    <div class="particulars">{label}</div>
    <div class="figure cost"></div>
    <Figure class="claimed" label="This grant" sum={claimed}/>
    <Figure class="accepted" label="Accepted" sum={accepted}/>
    <div class="margin"></div>
  </div>
}

// The rows under the total, which bring it up to the award.
pub view BalanceRows(award: Money, accepted: Money, closing: Closing?) {
  if closing is some(closed) {
    <TotalRow
      label={if closed.is_repaid { "Returned" } else { "To be returned" }}
      accepted={closed.to_return}
    />
  } else {
    <TotalRow label="Not yet accepted" accepted={award - accepted}/>
  }
  <TotalRow label="Award" accepted={award}/>
}

view Figure(label: Str, sum: Money?, ...div) {
  <div class="figure" ...>
    if sum is some(known) {
      <small>{label}</small>
      <span>{dollars(known)}</span>
    }
  </div>
}

view Thread(messages: List<Message>) {
  <ul class="thread" aria-label="Questions and answers">
    for i, message in messages key i {
      <li class.answer={message.speaker is :grantee}>
        <small>
          if message.speaker is :grantee { "Answer" } else { "Question" }
          ", {locale.moment_date(message.at)}"
        </small>
        <p>{message.words}</p>
        if message.replaced is some(before) { <small>"It had said: {summary(before)}"</small> }
      </li>
    }
  </ul>
}

fn summary(expense: Expense) -> Text {
  what = if expense.description.is_blank() { "" } else { " ({expense.description})" }
  share = "{dollars(expense.claimed)} of {dollars(expense.cost)}"
  "{expense.supplier}, receipt {expense.receipt_number}{what}, {share}"
}

// This is none until the line is settled, which leaves its column blank.
fn settled_sum(line: OwnLine) -> Money? {
  match line.status {
    :accepted(amount) => amount
    :disallowed | :withdrawn => 0
    :draft | :waiting | :queried => none
  }
}

fn status_name(line: OwnLine) -> Literal {
  match line.status {
    :draft => "draft"
    :waiting => "waiting"
    :queried => "queried"
    :accepted(_) => "accepted"
    :disallowed => "disallowed"
    :withdrawn => "withdrawn"
  }
}

fn status_label(line: OwnLine) -> Text {
  match line.status {
    :waiting => if line.messages.last()?.speaker == :grantee { "Answered" } else { "To review" }
    :accepted(amount) => if amount < line.expense.claimed { "Accepted in part" } else { "Accepted" }
    :draft => "Not sent"
    :queried => "Queried"
    :disallowed => "Disallowed"
    :withdrawn => "Withdrawn"
  }
}
