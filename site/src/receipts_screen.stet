// Every receipt that's claimed on more than one line.
import fields
import extra/data_table { DataTable }
import ../../share/money { Money, dollars }
import ../../src/margin { SharedReceipt }
import ../../src/overview
import ./layout { DeskLayout }
import ./margin_notes { ClaimLink, ShareBar }

// What the table sorts and searches by. `position` is where the rest is, in the query's list.
data Row {
  position: Int,
  supplier: Text,
  number: Text,
  grantees: Text,
  cost: Money,
  claimed: Money,
  accepted: Money,
}

Row is fields.Fields

view ReceiptsScreen() at "/desk/receipts" in DeskLayout {
  live receipts = await Server.overview.shared_receipts()
  live rows = List.filled_by(@receipts.size, i => row_of(i, @receipts[i]))
  live columns = [
    data_table.column("supplier", "Receipt", cell_class: "wrap", also_shows: ["number"]),
    data_table.column("grantees", "Claimed by", sortable: false, cell_class: "wrap"),
    data_table.column("cost", "Cost"),
    data_table.column("claimed", "Claimed"),
    data_table.column("accepted", "Accepted"),
  ]

  live table = data_table.table(@rows, row => "{row.position}", @columns)

  <title>"Shared receipts"</title>
  <hgroup>
    <h1>"Shared receipts"</h1>
    <p>"Grants may share a receipt, as long as no more than its cost is accepted between them."</p>
  </hgroup>
  <DataTable
    table={@table}
    label="Shared receipts"
    class="book-table"
    empty="No receipt has been claimed twice."
  >
    view cell(row, field) {
      if @receipts.get(row.position) is some(shared) {
        <ReceiptCell row={row} shared={shared} field={field}/>
      }
    }
  </DataTable>
}

view ReceiptCell(row: Row, shared: SharedReceipt, field: Text) {
  match field {
    "supplier" => <div>
      <span class="name">{row.supplier}</span>
      <small>"Receipt {row.number}"</small>
    </div>
    "grantees" => <div>
      for claim in shared.claims key (claim.grant_id, claim.number) {
        <p><ClaimLink claim={claim}/></p>
      }
    </div>
    "cost" => <span class="sum">{dollars(row.cost)}</span>
    "claimed" => <div>
      <span class="sum">{dollars(row.claimed)}</span>
      if shared.excess > 0 {
        <small class="flag">"{dollars(shared.excess)} too much"</small>
      }
    </div>
    else => <div>
      <span class="sum">{dollars(row.accepted)}</span>
      <ShareBar shared={shared}/>
    </div>
  }
}

fn row_of(position: Int, shared: SharedReceipt) -> Row {
  first = shared.claims.first()?.expense
  Row {
    position,
    supplier: first?.supplier else "",
    number: first?.receipt_number else "",
    grantees: shared.claims.map(claim => claim.grantee).join(", "),
    cost: shared.tally.cost,
    claimed: shared.tally.claimed,
    accepted: shared.tally.accepted,
  }
}
