// One grant's page of the account book, where its lines are reviewed.
import icons { Icon }
import locale
import ../../share/money { dollars }
import ../../src/account
import ../../src/review { Account }
import ./accept_clear { AcceptClearLines }
import ./award_form { AmendDialog }
import ./closing_panel { ClosingPanel }
import ./daybook_panel { DaybookPanel }
import ./invitation_panel { InvitationPanel }
import ./layout { DeskLayout }
import ./ledger { BalanceRows, BlankEntry, Entry, Ledger, TotalRow }
import ./line_actions { LineActions }
import ./margin_notes { MarginNotes, StaffNote }
import ./match_dialog { MatchButton }

view AccountBookScreen(id: Int) at "/desk/grants/{id}" in DeskLayout {
  live book = await Server.review.account(id)
  live may_review = await Server.account.may_review()
  live is_admin = await Server.account.is_admin()

  <title>"{@book.terms.grantee}, grant no. {id}"</title>
  <Heading book={@book} may_review={@may_review}/>
  <Figures book={@book}/>
  <Lines book={@book} may_review={@may_review}/>
  if @may_review { <AcceptClearLines book={@book}/> }
  <InvitationPanel book={@book} may_review={@may_review}/>
  <div class="columns">
    <ClosingPanel book={@book} may_review={@may_review} is_admin={@is_admin}/>
    <DaybookPanel grant_id={id} entries={@book.daybook} may_review={@may_review}/>
  </div>
}

view Heading(book: Account, may_review: Bool) {
  var is_amending = false

  <header>
    <hgroup>
      <p class="eyebrow">"Grant no. {book.id}"</p>
      <h1>{book.terms.grantee}</h1>
      <p>{book.terms.purpose}</p>
    </hgroup>
    if may_review {
      if book.balance.closing is none {
        <button class="ghost" on.click={@is_amending = true}>
          <Icon name={icons.pencil}/>"Amend"
        </button>
      }
      <a class="button ghost" href="/desk/grants/{book.id}/letter">
        <Icon name={icons.mail}/>
        "Letter and code"
      </a>
    }
  </header>
  if @is_amending {
    <AmendDialog id={book.id} terms={book.terms} on.close={@is_amending = false}/>
  }
}

view Figures(book: Account) {
  <dl class="stats">
    <div><dt>"Awarded"</dt><dd>{dollars(book.terms.award)}</dd></div>
    <div><dt>"Claimed"</dt><dd>{dollars(book.claimed)}</dd></div>
    <div><dt>"Accepted"</dt><dd>{dollars(book.balance.accepted)}</dd></div>
    if book.submission is some(sent) {
      <div>
        <dt>"Report sent"</dt>
        <dd>{locale.moment_date(sent.at)}</dd>
        if book.contact is some(latest) and latest != sent.sender {
          <dd>"By {sent.sender.name}"</dd>
          <dd>"Latest contact: {latest.name}, {latest.contact}"</dd>
        } else {
          <dd>"{sent.sender.name}, {sent.sender.contact}"</dd>
        }
      </div>
    } else {
      <div><dt>"Report due"</dt><dd>{locale.date(book.terms.report_due)}</dd></div>
    }
  </dl>
}

view Lines(book: Account, may_review: Bool) {
  <Ledger has_margin={true}>
    for reviewed in book.lines {
      <Entry id="line-{reviewed.number}" line={reviewed.line}>
        if may_review and book.balance.closing is none {
          <LineActions grant_id={book.id} reviewed={reviewed}/>
        } else if may_review {
          <div class="row actions"><MatchButton grant_id={book.id} line={reviewed.line}/></div>
        }
        view margin() {
          <MarginNotes grant_id={book.id} reviewed={reviewed} may_rule={may_review}/>
          for note in book.daybook if note.line == reviewed.number { <StaffNote note={note}/> }
        }
      </Entry>
    }
    if book.submission is none {
      <BlankEntry>"The grantee hasn't sent a report."</BlankEntry>
    } else if book.lines.is_empty() {
      <BlankEntry>"The report lists no expenses."</BlankEntry>
    }
    view totals() {
      <TotalRow label="Total" claimed={book.claimed} accepted={book.balance.accepted}/>
      <BalanceRows
        award={book.terms.award}
        accepted={book.balance.accepted}
        closing={book.balance.closing}
      />
    }
  </Ledger>
}
