// The desk's first screen, which lists every grant.
import icons { Icon }
import extra/data_table { DataTable }
import ../../share/money { dollars }
import ../../src/account
import ../../src/awards { ListedGrant }
import ./award_form { NewAwardDialog }
import ./layout { DeskLayout }

view GrantsScreen() at "/desk" in DeskLayout {
  live grants = await Server.awards.list()
  live may_review = await Server.account.may_review()
  var is_adding = false

  <title>"Grants"</title>
  <header>
    <h1>"Grants"</h1>
    if @may_review {
      <button class="primary" on.click={@is_adding = true}>
        <Icon name={icons.plus}/>"New award"
      </button>
    }
  </header>
  <GrantTable grants={@grants}/>
  if @is_adding { <NewAwardDialog on.close={@is_adding = false}/> }
}

view GrantTable(grants: List<ListedGrant>) {
  live columns = [
    data_table.column("grantee", "Grant", cell_class: "wrap", also_shows: ["purpose"]),
    data_table.column("report_due", "Report due"),
    data_table.column("award", "Award"),
  ]

  live table = data_table.table(grants, grant => "{grant.id}", @columns)

  <DataTable table={@table} label="Grants" empty="No awards have been entered yet.">
    view cell(grant, field) {
      match field {
        "grantee" => <div>
          <a class="row-link" href="/desk/grants/{grant.id}">{grant.grantee}</a> <small>
            {grant.purpose}
          </small>
        </div>
        "award" => "{dollars(grant.award)}"
        else => "{@table.cell_text(grant, field)}"
      }
    }
  </DataTable>
}
