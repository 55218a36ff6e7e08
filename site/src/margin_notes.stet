// What's written in the margin beside a line at the desk.
import ../../share/money { Money, dollars }
import ../../src/margin { Claim, SharedReceipt }
import ../../src/review { ReviewedLine }

pub view MarginNotes(grant_id: Int, reviewed: ReviewedLine) {
  if reviewed.margin.shared is some(shared) {
    <SharedNote shared={shared} own_key={(grant_id, reviewed.number)}/>
  }
}

view SharedNote(shared: SharedReceipt, own_key: (Int, Int)) {
  live tally = shared.tally
  live others = shared.claims.filter(claim => (claim.grant_id, claim.number) != own_key)

  <div class="note shared" class.alarm={shared.excess > 0}>
    <p class="verdict">
      <b>{dollars(@tally.claimed)}</b>
      " claimed altogether, of a receipt for {dollars(@tally.cost)}."
      if shared.excess > 0 { <b>" That's {dollars(shared.excess)} too much."</b> }
    </p>
    <ShareBar shared={shared}/>
    <p class="detail">
      "{dollars(@tally.accepted)} accepted so far."
      if @tally.costs_differ { " The reports give different costs, and the lowest counts." }
    </p>
    <ul>
      for other in @others key (other.grant_id, other.number) {
        <li>
          <ClaimLink claim={other} own_grant={own_key.0}/>
          <span class="detail">"{share_of(other)}, {outcome(other)}"</span>
        </li>
      }
    </ul>
  </div>
}

// The solid part is accepted, the hatched part is undecided, and the upright mark is the cost.
pub view ShareBar(shared: SharedReceipt) {
  live tally = shared.tally
  live whole = max(@tally.cost, @tally.accepted + @tally.undecided)

  <div class="share-bar" class.alarm={shared.excess > 0} aria-hidden="true">
    <span class="taken" style.width="{percent(@tally.accepted, @whole)}%"></span>
    <span class="asked" style.width="{percent(@tally.undecided, @whole)}%"></span>
    <span class="limit" style.width="{percent(@tally.cost, @whole)}%"></span>
  </div>
}

pub view ClaimLink(claim: Claim, own_grant: Int? = none) {
  <a href="/desk/grants/{claim.grant_id}#line-{claim.number}">
    if claim.grant_id == own_grant {
      "Line {claim.number} of this report"
    } else {
      "{claim.grantee}, grant no. {claim.grant_id}"
    }
  </a>
}

fn percent(part: Money, whole: Money) -> Int {
  if whole <= 0 { 0 } else { part.units * 100 / whole.units }
}

fn share_of(claim: Claim) -> Text {
  "{dollars(claim.expense.claimed)} of {dollars(claim.expense.cost)}"
}

fn outcome(claim: Claim) -> Text {
  match claim.status {
    :accepted(amount) if amount < claim.expense.claimed => "{dollars(amount)} accepted"
    :accepted(_) => "accepted"
    :draft | :waiting => "to review"
    :queried => "queried"
    :disallowed => "disallowed"
    :withdrawn => "withdrawn"
  }
}
