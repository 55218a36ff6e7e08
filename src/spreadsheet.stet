// The whole book as a spreadsheet, for the accountant.
import csv
import server/backend { User }
import server/http
import server/sheets
import ./grant { Grant }
import ./line { Line }
import ./state { database, Desk, State }

pub fn download(user: User, request: http.Request) -> http.Response {
  database.read(request, db => sheets.download("grants.csv", sheet_of(db, state.desk(user))))
}

// For each closed grant, the last two columns add up to its award.
fn sheet_of(db: State, desk: Desk) -> csv.Writer {
  var sheet = csv.Writer.for_people(',', [
    :general, :words, :words, :general, :general, :words, :words, :words, :words,
  ])
  sheet.write_row([
    "Grant", "Grantee", "Purpose", "Award", "Line", "Supplier", "Receipt", "For", "Status",
    "Full cost", "Claimed", "Accepted", "To be returned",
  ])

  for (id, grant) in db.all_grants(desk) {
    // The award is on one row only, so that its column can be added up.
    sheet.write_row(grant_row(id, grant))
    for line in db.sent_lines(desk, id) { sheet.write_row(line_row(grant, line)) }
  }

  sheet
}

fn grant_row(id: Int, grant: Grant) -> List<Text> {
  terms = grant.terms
  (status, to_return): (Text, Text) = match grant.closing {
    some(closing) =>
      (if closing.is_repaid { "closed and repaid" } else { "closed" }, "{closing.to_return}")
    none => ("open", "")
  }

  [
    "{id}",
    terms.grantee,
    terms.purpose,
    "{terms.award}",
    "",
    "",
    "",
    "",
    status,
    "",
    "",
    "",
    to_return,
  ]
}

fn line_row(grant: Grant, line: Line) -> List<Text> {
  expense = line.expense
  [
    "{line.grant_id}", grant.terms.grantee, grant.terms.purpose, "", "{line.number}",
    expense.supplier, expense.receipt_number, expense.description, line.status.name,
    "{expense.cost}", "{line.claimed()}", "{line.accepted()}", "",
  ]
}
