// Choosing which wording leaves a receipt that has three or more.
import calls { Seen }
import locale
import widgets/dialog
import ../../src/line { SeenLine }
import ../../src/margin { Claim }
import ../../src/matching { Leaver }

pub view UnmatchDialog(from: SeenLine, leavers: List<Leaver>, on.close) {
  // The list stays as it is while she reads it, and is fetched again only if her choice is refused.
  var shown = leavers
  var chosen: SeenLine? = none

  fn unmatch() {
    line = @chosen else return

    // allow(unchecked-edit): this is the line as the list showed it.
    await Server.matching.unlink_chosen(from.grant_id, from.number, Seen.of(line)) catch refusal {
      @chosen = none
      @shown = await Server.matching.leavers(from.grant_id, from.number)
      fail refusal
    }

    await on.close()
  }

  <dialog.AlertDialog aria-label="Unmatch a wording" on.close={on.close()}>
    <hgroup>
      <h2>"Which wording leaves this receipt?"</h2>
      <p>"The rest stay one receipt, and no acceptance is undone."</p>
    </hgroup>
    <form on.submit={await unmatch()}>
      <fieldset aria-label="Wordings">
        for leaver in @shown {
          Claim { grantee, purpose, number, expense, .. } = leaver.claim
          <label>
            <input
              type="radio"
              name="wording"
              data-never-store=""
              checked={@chosen == leaver.line}
              on.change={@chosen = leaver.line}
            />
            <span>
              <b>"{expense.supplier}, receipt {expense.receipt_number}"</b>
              <small>"{grantee}: {purpose}, line {number}"</small>
              if not leaver.others.is_empty() { <small>{leaving_too(leaver.others)}</small> }
            </span>
          </label>
        }
      </fieldset>
      <footer>
        <button type="button" on.click={on.close()}>"Cancel"</button>
        <button class="primary" disabled={@chosen is none}>"Unmatch it"</button>
      </footer>
    </form>
  </dialog.AlertDialog>
}

fn leaving_too(others: [Claim]) -> Text {
  grantees = locale.list(Set.of(others.map(other => Text(other.grantee))).into_list())
  "With {others.size.with_noun("more line", "more lines")} worded alike, from {grantees}"
}
