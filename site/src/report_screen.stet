// The public side: a grantee enters their code, and then sees their report.
import calls
import icons { Icon }
import locale
import ../../share/money { dollars }
import ../../src/report { Report }
import ./draft_report { DraftReport }
import ./layout { Brand, Layout }
import ./sent_report { SentReport }
import ./welcome { Welcome }

// The code stays out of the address and goes when the tab closes, since a volunteer may be using a
// library's computer.
const storage_key = "grant-code"

view ReportScreen() at "/" in Layout {
  var code = Storage.get(:tab, storage_key)

  fn keep_code(new_code: Text?) {
    _ = Storage.set(:tab, storage_key, new_code)
    @code = new_code
  }

  // A notice may be quoting what was typed, and it would stay for the next person to read.
  fn leave() {
    keep_code(none)
    Nav.reload()
  }

  <div class="public">
    <header>
      <Brand href="/"/>
      if @code is none {
        <a href="/desk">"Staff sign-in"</a>
      } else {
        <button class="ghost" aria-label="Leave this report" on.click={leave()}>
          <Icon name={icons.log_out}/>
          <span class="wide-only">"Leave this report"</span>
        </button>
      }
    </header>
    <main class="flow">
      if @code is some(code) {
        <OpenReport code={code} key={code} on.leave={leave()}/>
      } else {
        <Welcome on.open={keep_code(value)}/>
      }
    </main>
  </div>
}

view OpenReport(code: Text, on.leave) {
  live report = Server.report.open(code)

  task live { await Server.follow_changes() }

  if @report.failure is some(refusal) {
    <p class="alert warning" role="alert">{refusal.message}</p>
    <p><button on.click={on.leave()}>"Enter a code"</button></p>
  } else if @report is some(report) {
    <title>"{report.terms.grantee}: spending report"</title>
    <hgroup>
      <p class="eyebrow">"Spending report"</p>
      <h1>{report.terms.grantee}</h1>
      <p>{report.terms.purpose}</p>
    </hgroup>
    <Figures report={report}/>
    if report.submission is none and report.closing is none {
      <DraftReport code={code} report={report}/>
    } else {
      <SentReport code={code} report={report}/>
    }
  } else {
    <p class="muted" role="status">"Opening your report…"</p>
  }
}

view Figures(report: Report) {
  live award = report.terms.award

  <dl class="stats">
    <div><dt>"Awarded"</dt><dd>{dollars(@award)}</dd></div>
    <div><dt>"Listed"</dt><dd>{dollars(report.claimed)}</dd></div>
    if report.closing is some(closing) {
      <div><dt>"Accepted"</dt><dd>{dollars(report.accepted)}</dd></div>
      <div><dt>"Closed"</dt><dd>{locale.moment_date(closing.at)}</dd></div>
    } else if report.submission is some(sent) {
      <div><dt>"Accepted"</dt><dd>{dollars(report.accepted)}</dd></div>
      <div><dt>"Sent"</dt><dd>{locale.moment_date(sent.at)}</dd></div>
    } else {
      if report.claimed > @award {
        <div>
          <dt>"Over the award"</dt><dd class="warning">{dollars(report.claimed - @award)}</dd>
        </div>
      } else {
        <div><dt>"Still to account for"</dt><dd>{dollars(@award - report.claimed)}</dd></div>
      }
      <div><dt>"Due"</dt><dd>{locale.date(report.terms.report_due)}</dd></div>
    }
  </dl>
}
