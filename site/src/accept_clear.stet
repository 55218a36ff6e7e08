// One button for all the lines that have nothing in the margin, which is most of them.
import calls { Seen }
import icons { Icon }
import locale
import widgets/dialog
import widgets/toasts
import ../../share/money { dollars }
import ../../src/review { Account, ReviewedLine }

pub view AcceptClearLines(book: Account) {
  live clear = book.lines.filter(reviewed => reviewed.is_clear)
  live total = @clear.sum(reviewed => reviewed.line.expense.claimed)

  // A margin may fill at any moment, so the server looks at each one as it accepts that line.
  action accept(lines: List<ReviewedLine>, detail: Text) {
    skip if running

    if not await dialog.confirm(
      "Accept {lines.size} lines in full?",
      detail,
      accept: "Accept them",
    ) {
      return
    }

    var left = List<ReviewedLine>()
    for reviewed in lines {
      // allow(unchecked-edit): these are the lines as they were when the question was asked.
      is_accepted = await Server.review.accept_if_clear(Seen.of(reviewed.seen)) catch refusal {
        tell_of(left)
        fail refusal
      }

      if not is_accepted { left.push(reviewed) }
    }

    tell_of(left)
  }

  if @clear.size > 1 and book.balance.accepted + @total <= book.terms.award {
    <div class="row clear-lines">
      <span class="muted">
        "Lines {numbers_of(@clear)} have nothing in the margin, and come to {dollars(@total)}."
      </span>
      <button
        class="small"
        disabled={accept.running}
        on.click={accept(@clear, "Lines {numbers_of(@clear)} come to {dollars(@total)}.")}
      >
        <Icon name={icons.check_check}/>
        "Accept these {@clear.size}"
      </button>
    </div>
  }
}

// This stays until it's dismissed, since a long report takes a while and she may have looked away.
fn tell_of(left: [ReviewedLine]) {
  if left.is_empty() { return }
  text = if left.size == 1 {
    "Line {numbers_of(left)} was left, since it has changed or now has something in its margin."
  } else {
    "Lines {numbers_of(left)} were left, since each has changed or now has something in its margin."
  }

  toasts.show(text, kind: :warning, duration: 0s)
}

fn numbers_of(lines: [ReviewedLine]) -> Text {
  locale.list(lines.map(reviewed => "{reviewed.number}"))
}
