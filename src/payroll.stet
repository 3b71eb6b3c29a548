// A closed deal's awards as a spreadsheet, for its head to hand to payroll. It has no points.
import calls
import csv
import error
import server/backend { User }
import server/sheets
import server/verbs { Verbs }
import ../share/terms { Money }
import ./access
import ./account
import ./state { database, State }

pub fn add_download(edit router: backend.Router) {
  router.read("GET /deals/:id/awards.csv", (user: User, id: Text) => {
    sheet = sheet_for(database.state(), user, id) catch calls.CallError(_) {
      fail error.not_found("only the head of a closed deal can download its awards")
    }

    sheets.download("awards.csv", sheet)
  })
}

fn sheet_for(db: State, user: User, id: Str) -> csv.Writer {
  deal = access.deal(db, user, id)
  awards = access.all_awards(db, user, id, deal) else fail calls.not_found()

  var sheet = csv.Writer.for_people(',', [:words, :words, :words, :words, :words, :words, :general])
  sheet.write_row(["Lessee", "Aircraft", "Name", "Email", "Discipline", "Currency", "Award"])
  for place, seat in deal.terms.team {
    sheet.write_row([
      deal.terms.lessee,
      deal.terms.aircraft,
      account.name_of(db, seat.person_id),
      database.members().get(seat.person_id)?.name
        else panic("a teammate's account is never removed"),
      seat.discipline.label,
      deal.terms.currency.code,
      Money.units(awards[place]).text(),
    ])
  }

  sheet
}
