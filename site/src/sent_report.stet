// A report that has been sent, as its grantee sees it.
import ../../src/report { Report }
import ./ledger { BlankEntry, Entry, Ledger, TotalRow }

pub view SentReport(report: Report) {
  <p class="alert" role="status">
    "Thank you. The foundation has your report, and any questions about it will appear here."
  </p>
  <Ledger>
    for line in report.lines { <Entry line={line}/> }
    if report.lines.is_empty() { <BlankEntry>"No expenses were listed."</BlankEntry> }
    view totals() {
      <TotalRow label="Total" claimed={report.claimed} accepted={report.accepted}/>
    }
  </Ledger>
}
