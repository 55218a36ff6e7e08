// What's written in the margin beside a line at the desk.
import calls
import locale
import ../../share/expense { Expense }
import ../../share/money { Money, dollars }
import ../../share/wordings { is_matched, needs_choice }
import ../../src/likeness { Likeness }
import ../../src/line { SeenLine }
import ../../src/margin { Claim, SharedReceipt, ShownNearMatch }
import ../../src/matching { Leaver }
import ../../src/notes { ShownEntry }
import ../../src/review { ReviewedLine }
import ./unmatch_dialog { UnmatchDialog }

pub view MarginNotes(grant_id: Int, reviewed: ReviewedLine, may_rule: Bool) {
  live margin = reviewed.margin

  if @margin.shared is some(shared) {
    <SharedNote shared={shared} own_grant={grant_id} own={reviewed.line.expense}>
      if is_matched(@margin.wordings) {
        <MatchNote line={reviewed.seen} wordings={@margin.wordings} may_rule={may_rule}/>
      }
    </SharedNote>
  }
  for near in @margin.near_matches key (near.claim.grant_id, near.claim.number) {
    <NearMatchNote near={near} may_rule={may_rule}/>
  }
}

pub view StaffNote(note: ShownEntry) {
  <div class="note">
    <p class="written">{note.text}</p>
    <p class="detail">"{note.author}, {locale.moment_date(note.at)}"</p>
  </div>
}

view SharedNote(shared: SharedReceipt, own_grant: Int, own: Expense, children: view()) {
  live tally = shared.tally

  <div class="note shared" class.alarm={shared.excess > 0}>
    <p class="verdict">
      <b>{dollars(@tally.claimed)}</b>
      " claimed altogether, of a receipt for {dollars(@tally.cost)}."
      if shared.excess > 0 { <b>" {warning_about(shared)}"</b> }
    </p>
    <ShareBar shared={shared}/>
    <p class="detail">
      "{dollars(@tally.accepted)} accepted so far."
      if @tally.costs_differ { " The reports give different costs, and the lowest counts." }
      if not shared.disallowed_costs.is_empty() {
        <b>" {as_disallowed(shared.disallowed_costs)}"</b>
      }
    </p>
    <ul>
      for other in shared.claims key (other.grant_id, other.number) {
        <li class="mention">
          <ClaimLink claim={other} own_grant={own_grant}/>
          // Punctuation is ignored, so only a reader can tell 20-41 from 204-1.
          if other.expense.receipt_number != own.receipt_number {
            <span class="detail">"Written as receipt {other.expense.receipt_number}"</span>
          }
          <span class="detail">"{share_of(other)}, {outcome(other)}"</span>
        </li>
      }
      if shared.unlisted > 0 {
        <li class="mention"><a href="/desk/receipts">"And {shared.unlisted} more"</a></li>
      }
    </ul>
    children()
  </div>
}

view MatchNote(line: SeenLine, wordings: Int, may_rule: Bool) {
  live decision = calls.deciding_on(line)
  var leavers: List<Leaver>? = none

  fn unmatch() {
    if needs_choice(wordings) {
      @leavers = await Server.matching.leavers(line.grant_id, line.number)
    } else {
      await Server.matching.unlink(@decision.seen)
    }
  }

  <p class="detail">
    "A reviewer matched these by hand. "
    if may_rule {
      <button class="link" aria-label="Unmatch line {line.number}" on.click={await unmatch()}>
        if needs_choice(wordings) { "Unmatch…" } else { "Unmatch" }
      </button>
    }
  </p>
  if @leavers is some(leavers) {
    <UnmatchDialog from={line} leavers={leavers} on.close={@leavers = none}/>
  }
}

view NearMatchNote(near: ShownNearMatch, may_rule: Bool) {
  live claim = near.claim
  live is_open = not near.comparison.is_told_apart
  live decision = calls.deciding_on(near.comparison)

  <div class="note near-match" class.doubt={@is_open}>
    if @is_open {
      <p class="verdict">"The same receipt? {what_is_alike(near.likeness)}"</p>
    }
    <p class="mention">
      <ClaimLink claim={@claim} own_grant={near.comparison.first.grant_id}/>
      <span class="detail">
        "{@claim.expense.supplier}, receipt {@claim.expense.receipt_number}"
      </span>
      if @is_open {
        <span class="detail">"{share_of(@claim)}, {outcome(@claim)}"</span>
      }
    </p>
    if not @is_open {
      <p class="detail">
        "Ruled a different receipt. "
        if may_rule {
          <button
            class="link"
            on.click={await Server.matching.set_told_apart(@decision.seen, false)}
          >
            "Look again"
          </button>
        }
      </p>
    } else if may_rule {
      <div class="row actions">
        <button class="small" on.click={await Server.matching.link(@decision.seen)}>
          "Same receipt"
        </button>
        <button class="small" on.click={await Server.matching.set_told_apart(@decision.seen, true)}>
          "Different"
        </button>
      </div>
    }
  </div>
}

// The solid part is accepted, the hatched part is undecided, and the upright mark is the cost.
pub view ShareBar(shared: SharedReceipt) {
  live tally = shared.tally
  live whole = max(@tally.cost, @tally.accepted + @tally.undecided)

  <div class="share-bar" class.alarm={shared.excess > 0} aria-hidden="true">
    <span class="taken" style.width="{percent(@tally.accepted, @whole)}%"></span>
    <span class="asked" style.width="{percent(@tally.undecided, @whole)}%"></span>
    <span class="limit" style.width="{percent(@tally.cost, @whole)}%"></span>
  </div>
}

pub view ClaimLink(claim: Claim, own_grant: Int? = none) {
  <a href="/desk/grants/{claim.grant_id}#line-{claim.number}">
    if claim.grant_id == own_grant {
      "Line {claim.number} of this report"
    } else {
      "{claim.grantee}: {claim.purpose}"
    }
  </a>
}

table what_is_alike(likeness: Likeness) -> Str {
  :same_number    => "The supplier and number are nearly the same."
  :slip_in_number => "The cost is equal, and the number is one slip away."
  :same_date      => "The cost is equal, and the date is the same."
  :other_name     => "The number and cost are equal, under another name."
}

// Once part of a claim has been turned down, the excess is less than the two figures suggest.
fn warning_about(shared: SharedReceipt) -> Text {
  if shared.excess == shared.tally.claimed - shared.tally.cost {
    "That's {dollars(shared.excess)} too much."
  } else {
    "Even after what's been turned down, that's {dollars(shared.excess)} too much."
  }
}

fn as_disallowed(costs: [Money]) -> Text {
  sums = locale.list(costs.map(dollars))
  if costs.size == 1 {
    "A disallowed line gave a lower cost, {sums}."
  } else {
    "Disallowed lines gave lower costs, {sums}."
  }
}

fn percent(part: Money, whole: Money) -> Int {
  if whole <= 0 { 0 } else { (part.units * 100 + whole.units / 2) / whole.units }
}

fn share_of(claim: Claim) -> Text {
  "{dollars(claim.expense.claimed)} of {dollars(claim.expense.cost)}"
}

fn outcome(claim: Claim) -> Text {
  match claim.status {
    :accepted(amount) if amount < claim.expense.claimed => "{dollars(amount)} accepted"
    :accepted(_) => "accepted"
    :draft | :waiting => "to review"
    :queried => "queried"
    :disallowed => "disallowed"
    :withdrawn => "withdrawn"
  }
}
