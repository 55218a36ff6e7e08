// Matching a line with any other, for a receipt that the margin hasn't guessed.
import calls
import text_search
import widgets/combobox
import widgets/dialog
import ../../share/expense { Expense }
import ../../share/money { dollars }
import ../../src/matching { Choice, SentReport }
import ../../src/report { OwnLine }

pub view MatchButton(grant_id: Int, line: OwnLine) {
  var is_open = false

  <button class="link" aria-label="Match line {line.number}" on.click={@is_open = true}>
    "Match…"
  </button>
  if @is_open {
    <MatchDialog grant_id={grant_id} line={line} on.close={@is_open = false}/>
  }
}

view MatchDialog(grant_id: Int, line: OwnLine, on.close) {
  var other_grant: Int? = none
  live reports = Server.matching.sent_reports()

  <dialog.AlertDialog aria-label="Match with another line" on.close={on.close()}>
    <hgroup>
      <h2>"Match line {line.number} with another"</h2>
      <p>{summary(line.expense)}</p>
    </hgroup>
    <Picker
      label="The other report"
      options={(@reports else []).map(report_option)}
      on.pick={@other_grant = value}
    />
    if @other_grant is some(other) {
      <LinePicker
        key={other}
        grant_id={grant_id}
        number={line.number}
        other_grant={other}
        on.done={on.close()}
      />
    }
    <footer><button type="button" on.click={on.close()}>"Cancel"</button></footer>
  </dialog.AlertDialog>
}

view LinePicker(grant_id: Int, number: Int, other_grant: Int, on.done) {
  var picked: Int? = none
  live choices = Server.matching.choices(grant_id, number, other_grant)

  <Picker label="Its line" options={(@choices else []).map(line_option)} on.pick={@picked = value}/>
  for choice in (@choices else []) if choice.claim.number == @picked key choice.claim.number {
    <Confirmation choice={choice} on.done={on.done()}/>
  }
}

view Confirmation(choice: Choice, on.done) {
  live expense = choice.claim.expense
  live decision = calls.deciding_on(choice.comparison)

  <form
    on.submit={
      await Server.matching.link(@decision.seen)
      await on.done()
    }
  >
    <dl class="chosen">
      <dt>"Grantee"</dt><dd>{choice.claim.grantee}</dd>
      <dt>"Supplier"</dt><dd>{@expense.supplier}</dd>
      <dt>"Receipt"</dt><dd>{@expense.receipt_number}</dd>
      <dt>"Full cost"</dt><dd>{dollars(@expense.cost)}</dd>
    </dl>
    <div><button class="primary">"Rule them one receipt"</button></div>
  </form>
}

data Option { id: Int, label: Text }

// Typing takes back the last pick, so that the field never names one thing while another is chosen.
view Picker(label: Str, options: List<Option>, on.pick: Int?) {
  var typed = ""
  var is_picked = false
  live found = options.filter(option => @is_picked or text_search.contains(option.label, @typed))

  <label>
    {label}
    <combobox.Combobox
      text={@typed}
      options={@found}
      mode={:auto_highlight}
      placeholder="Choose, or type to search"
      data-never-store=""
      on.input={
        (@typed, @is_picked) = (value, false)
        on.pick(none)
      }
      on.pick={
        (@typed, @is_picked) = (value.label, true)
        on.pick(value.id)
      }
    >
      view row(option) { {option.label} }
    </combobox.Combobox>
  </label>
}

fn report_option(report: SentReport) -> Option {
  Option { id: report.id, label: "No. {report.id}, {report.grantee}: {report.purpose}" }
}

fn line_option(choice: Choice) -> Option {
  Option {
    id: choice.claim.number,
    label: "Line {choice.claim.number}: {summary(choice.claim.expense)}",
  }
}

fn summary(expense: Expense) -> Text {
  "{expense.supplier}, receipt {expense.receipt_number}, for {dollars(expense.cost)}"
}
