// The desk's first screen, which lists every grant.
import icons { Icon }
import locale
import time
import extra/data_table { DataTable, FilterOption, Query }
import ../../share/money { dollars }
import ../../src/account
import ../../src/overview { ListedGrant, Stage }
import ../../src/samples
import ./award_form { NewAwardDialog }
import ./layout { DeskLayout }

view GrantsScreen(
  edit search: Text = "",
  edit filter: Text = "",
  edit sort: Text = "",
  edit page: Int = 1,
  edit page_size: Int = 50,
) at "/desk" in DeskLayout {
  live grants = await Server.overview.grants()
  live may_review = await Server.account.may_review()
  live is_admin = await Server.account.is_admin()
  live query = Query {
    search: @search,
    filter: @filter,
    sort: @sort,
    page: @page,
    page_size: @page_size,
  }

  var is_adding = false

  <title>"Grants"</title>
  <header>
    <h1>"Grants"</h1>
    if not @grants.is_empty() {
      <a class="button ghost wide-only" href="/desk/grants.csv" rel="external" download="">
        <Icon name={icons.download}/>"Spreadsheet"
      </a>
    }
    if @may_review {
      <button class="primary" on.click={@is_adding = true}>
        <Icon name={icons.plus}/>"New award"
      </button>
    }
  </header>
  if @grants.is_empty() {
    <EmptyBook is_admin={@is_admin}/>
  } else {
    <Totals grants={@grants}/>
    <GrantTable
      grants={@grants}
      query={@query}
      on.query={(@search, @filter, @sort, @page, @page_size) = value.parts()}
    />
  }
  if @is_adding { <NewAwardDialog on.close={@is_adding = false}/> }
}

view EmptyBook(is_admin: Bool) {
  <div class="empty">
    <Icon name={icons.book_open}/>
    <h2>"The book is empty"</h2>
    <p>"Each award that's entered gets a letter, with the code that opens its report."</p>
    if is_admin {
      <p>
        "If this server is only for trying things, you can fill it with made-up awards. They can't be taken out again."
      </p>
      <button on.click={await Server.samples.load()}>"Load the sample awards"</button>
    }
  </div>
}

view Totals(grants: List<ListedGrant>) {
  live at_desk = grants.count(grant => grant.stage is :to_review | :ready_to_close)

  <dl class="stats">
    <div><dt>"On your desk"</dt><dd>{@at_desk.with_noun("report", "reports")}</dd></div>
    <div><dt>"Awarded"</dt><dd>{dollars(grants.sum(grant => grant.award))}</dd></div>
    <div><dt>"Accepted"</dt><dd>{dollars(grants.sum(grant => grant.accepted))}</dd></div>
    <div><dt>"Owed back"</dt><dd>{dollars(grants.sum(grant => grant.owed else 0))}</dd></div>
  </dl>
}

view GrantTable(grants: List<ListedGrant>, query: Query, on.query: Query) {
  live stages =
    Stage.all.map(stage => FilterOption { value: stage.name, label: stage_label(stage) })
  live columns = [
    data_table.column("grantee", "Grant", cell_class: "wrap", also_shows: ["purpose", "id"]),
    data_table.column("stage", "Stage", options: @stages),
    data_table.column("report_due", "Report due"),
    data_table.column("award", "Award"),
    data_table.column("accepted", "Accepted"),
    data_table.column("owed", "Owed back"),
  ]

  live table = data_table.table(
    grants,
    grant => "{grant.id}",
    @columns,
    query,
    default_sort: "stage,report_due",
    on.query: on.query(value),
  )

  <DataTable table={@table} label="Grants" class="book-table">
    view cell(grant, field) { <GrantCell grant={grant} field={field}/> }
  </DataTable>
}

view GrantCell(grant: ListedGrant, field: Text) {
  var today = locale.local_date(Clock.now())

  match field {
    "grantee" => <div>
      <a class="row-link name" href="/desk/grants/{grant.id}">{grant.grantee}</a>
      <small>"No. {grant.id} · {grant.purpose}"</small>
    </div>
    "stage" => <div>
      <span class="badge {stage_tone(grant.stage)}">{stage_label(grant.stage)}</span>
      if grant.flagged > 0 {
        <small class="flag">{grant.flagged.with_noun("line to check", "lines to check")}</small>
      }
    </div>
    "report_due" => <div>
      {locale.date(grant.report_due)}
      if grant.lines_due is some(due) { <small>"More lines by {locale.date(due)}"</small> }
      if awaited_by(grant) is some(due) and @today is some(today) and due < today {
        <small class="flag">"Overdue"</small>
      }
    </div>
    "award" => <span class="sum">{dollars(grant.award)}</span>
    "accepted" => <span class="sum">{dollars(grant.accepted)}</span>
    else => <span class="sum">
      if grant.owed is some(owed) { {dollars(owed)} } else { "—" }
    </span>
  }
}

// The day by which the grantee is to send something, if they are.
fn awaited_by(grant: ListedGrant) -> time.Date? {
  if grant.stage is :not_sent { grant.report_due } else { grant.lines_due }
}

table stage_label(stage: Stage) -> Str {
  :to_review      => "To review"
  :ready_to_close => "Ready to close"
  :queried        => "Awaiting an answer"
  :invited        => "Awaiting more lines"
  :not_sent       => "Awaiting the report"
  :money_owed     => "Closed, money owed"
  :closed         => "Closed"
}

table stage_tone(stage: Stage) -> Literal {
  :to_review                          => "hue-1"
  :ready_to_close                     => "success"
  :queried or :invited or :money_owed => "warning"
  :not_sent or :closed                => "quiet"
}
