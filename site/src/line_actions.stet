// The buttons under a line at the desk, and the small forms that they open.
import calls
import icons { Icon }
import ../../share/expense { Reason, Words }
import ../../share/money { Amount, dollars }
import ../../src/line { Decision }
import ../../src/notes
import ../../src/review { ReviewedLine }
import ./layout { MoneyField, WordsField }
import ./match_dialog { MatchButton }

type Form = accept_part | disallow | query | note

pub view LineActions(grant_id: Int, reviewed: ReviewedLine) {
  live number = reviewed.number
  live shown = calls.deciding_on(reviewed.seen)
  var open_form: Form? = none

  fn decide(decision: Decision, words: Reason) {
    await Server.review.decide(@shown.seen, decision, words)
    @open_form = none
  }

  fn accept_part(amount: Amount, words: Reason) { await decide(:accept(amount), words) }

  fn add_note(words: Words) {
    await Server.notes.add(grant_id, @number, words)
    @open_form = none
  }

  match @open_form {
    none => <Buttons
      grant_id={grant_id}
      reviewed={reviewed}
      on.decide={await decide(value, "")}
      on.open={@open_form = value}
    />
    // allow(unchecked-edit): the amount is only a suggestion, and replaces nothing.
    some(:accept_part) => <form class="line-form" on.submit={await accept_part(form)}>
      <MoneyField label="Amount to accept" name="amount" value="{reviewed.room}" autofocus/>
      <WordsField label="Reason (optional). The grantee will see this."/>
      <FormButtons label="Accept this amount" on.cancel={@open_form = none}/>
    </form>
    some(:disallow) => <form class="line-form" on.submit={await decide(:disallow, form)}>
      <WordsField label="Reason (optional). The grantee will see this." autofocus/>
      <FormButtons label="Disallow the line" on.cancel={@open_form = none}/>
    </form>
    some(:query) => <form class="line-form" on.submit={await decide(:query, form)}>
      <WordsField label="Your question. The grantee will see this." required autofocus/>
      <FormButtons label="Put the question" on.cancel={@open_form = none}/>
    </form>
    some(:note) => <form class="line-form" on.submit={await add_note(form)}>
      <WordsField label="A note for the margin. Only staff will see this." required autofocus/>
      <FormButtons label="Write it in the margin" on.cancel={@open_form = none}/>
    </form>
  }
}

view Buttons(grant_id: Int, reviewed: ReviewedLine, on.decide: Decision, on.open: Form) {
  live number = reviewed.number

  <div class="row actions">
    match reviewed.line.status {
      :waiting => {
        if reviewed.margin.has_open_near_match {
          <small class="muted">"Answer the margin first."</small>
        } else if Amount.of(reviewed.room) is some(room) {
          if room == reviewed.line.expense.claimed {
            <button
              class="small accept"
              aria-label="Accept line {@number}"
              on.click={await on.decide(:accept(room))}
            >
              <Icon name={icons.check}/>
              "Accept"
            </button>
            <button
              class="small ghost"
              aria-label="Accept part of line {@number}"
              on.click={on.open(:accept_part)}
            >
              "Part…"
            </button>
          } else {
            <button
              class="small accept"
              aria-label="Accept part of line {@number}"
              on.click={on.open(:accept_part)}
            >
              "Accept up to {dollars(room)}…"
            </button>
          }
        } else {
          <small class="muted">"No room is left."</small>
        }
        <button
          class="small ghost"
          aria-label="Disallow line {@number}"
          on.click={on.open(:disallow)}
        >
          "Disallow…"
        </button>
        <button class="small ghost" aria-label="Query line {@number}" on.click={on.open(:query)}>
          "Query…"
        </button>
      }
      :withdrawn => <button
        class="link"
        aria-label="Query line {@number}"
        on.click={on.open(:query)}
      >
        "Query…"
      </button>
      else => <button
        class="link"
        aria-label="Reconsider line {@number}"
        on.click={await on.decide(:reconsider)}
      >
        if reviewed.line.status is :queried { "Decide without an answer" } else { "Reconsider" }
      </button>
    }
    <div class="row end pair">
      <button class="link" aria-label="Add a note to line {@number}" on.click={on.open(:note)}>
        "Note…"
      </button>
      <MatchButton grant_id={grant_id} line={reviewed.line}/>
    </div>
  </div>
}

view FormButtons(label: Str, on.cancel) {
  <div class="row">
    <button class="primary small">{label}</button>
    <button type="button" class="ghost small" on.click={on.cancel()}>"Cancel"</button>
  </div>
}
