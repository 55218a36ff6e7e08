// One button for all the lines that raise no question, which is most of them.
import calls { Seen }
import icons { Icon }
import locale
import widgets/dialog
import ../../share/money { dollars }
import ../../src/line { SeenLine }
import ../../src/review { Account, ReviewedLine }

pub view AcceptClearLines(book: Account) {
  live clear = book.lines.filter(reviewed => is_clear(book, reviewed))
  live total = @clear.sum(reviewed => reviewed.line.expense.claimed)

  // Each is an ordinary decision, which the server refuses if its line has changed meanwhile.
  action accept(lines: List<ReviewedLine>, detail: Text) {
    skip if running

    if not await dialog.confirm(
      "Accept {lines.size} lines in full?",
      detail,
      accept: "Accept them",
    ) {
      return
    }

    for reviewed in lines {
      // Another report may have put a note in its margin since.
      if not @clear.any(still => still.number == reviewed.number) { continue }
      seen = SeenLine {
        grant_id: book.id,
        number: reviewed.number,
        revision: reviewed.line.revision,
      }

      // allow(unchecked-edit): these are the lines as they were when the question was asked.
      await Server.review.decide(Seen.of(seen), :accept(reviewed.line.expense.claimed), "")
    }
  }

  if @clear.size > 1 and book.balance.accepted + @total <= book.terms.award {
    <div class="row clear-lines">
      <span class="muted">
        "Lines {numbers_of(@clear)} have nothing in the margin, and come to {dollars(@total)}."
      </span>
      <button
        class="small"
        disabled={accept.running}
        on.click={accept(@clear, "Lines {numbers_of(@clear)} come to {dollars(@total)}.")}
      >
        <Icon name={icons.check_check}/>
        "Accept these {@clear.size}"
      </button>
    </div>
  }
}

// A line that has been asked about or noted deserves a look of its own.
fn is_clear(book: Account, reviewed: ReviewedLine) -> Bool {
  reviewed.line.status is :waiting
    and reviewed.line.messages.is_empty()
    and reviewed.margin.shared is none
    and reviewed.margin.lookalikes.is_empty()
    and not book.daybook.any(entry => entry.line == reviewed.number)
}

fn numbers_of(lines: [ReviewedLine]) -> Text {
  locale.list(lines.map(reviewed => "{reviewed.number}"))
}
