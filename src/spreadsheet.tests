import server/scenarios { anonymous }
import ./account { signed_in }
import ./closings { close_grant }
import ./line { expense_of }
import ./main { play }
import ./report { reported }
import ./review { deciding }

with scenarios

data Row { supplier: Text, status: Text, award: Text, accepted: Text, to_return: Text }

Row is csv.Csv {
  supplier as "Supplier"
  status as "Status"
  award as "Award"
  accepted as "Accepted"
  to_return as "To be returned"
}

test "the spreadsheet balances, runs no formula that a grantee typed, and needs a sign-in" {
  play(() => {
    admin = signed_in("admin")
    choir = reported(admin, "Choir", 500, [
      expense_of("Hall", "7", 100, 60), expense_of("=1+1", "8", 9, 9),
    ])
    admin.send(deciding(choir, 1, :accept(59.50)))
    admin.send(deciding(choir, 2, :disallow))
    close_grant(admin, choir)

    rows = csv.decode<Row>(admin.get("/desk/grants.csv").body, ',')
    expect rows.map(row => "{row.status}|{row.award}|{row.accepted}|{row.to_return}")
      == ["closed|500.00||440.50", "accepted||59.50|", "disallowed||0.00|"]
    expect rows[2].supplier.contains("=1+1") and not rows[2].supplier.starts_with("=")
    expect anonymous().get("/desk/grants.csv").status() == 401
  })
}
