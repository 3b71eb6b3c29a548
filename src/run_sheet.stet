// A pay run as a spreadsheet. It has no totals, so that nothing in it is paid twice.
import calls
import csv
import error
import server/backend { User }
import server/sheets
import server/verbs { Verbs }
import ../share/terms { Money }
import ./pay_runs { RunPage }
import ./state { database }

pub fn add_download(edit router: backend.Router) {
  router.read("GET /runs/:number/lines.csv", (user: User, number: Int) => {
    page = RunPage(database.state(), database.members(), user, number) catch calls.CallError(_) {
      fail error.not_found("only payroll can download a run, once it has been made")
    }

    sheet = sheet_of(page) else fail error.not_found("a canceled run can't be downloaded")
    sheets.download("pay-run-{number}.csv", sheet)
  })
}

fn sheet_of(page: RunPage) -> csv.Writer? {
  claim (result is none) == (page.heading.progress is :canceled(_, _))

  if page.heading.progress is :canceled(_, _) { return none }
  var sheet = csv.Writer.for_people(',', [:general, :general, :words, :words, :words, :general])
  sheet.write_row(["Run", "Pay date", "Name", "Email", "Currency", "Amount"])
  for line in page.shown.lines {
    sheet.write_row([
      "{page.heading.number}",
      page.heading.pay_date.text(),
      line.payee.name,
      line.payee.email,
      line.currency.code,
      Money.units(line.cents).text(),
    ])
  }

  sheet
}
