// A closed deal's awards as a spreadsheet, for its head or for payroll. It has no points.
import calls
import csv
import error
import server/backend { User }
import server/members { Members }
import server/sheets
import server/verbs { Verbs }
import ../share/payment { Award }
import ../share/terms { Money, Terms }
import ./access
import ./account
import ./payments
import ./state { database, State }

pub fn add_download(edit router: backend.Router) {
  router.read("GET /deals/:id/awards.csv", (user: User, id: Text) => {
    sheet = sheet_for(database.state(), database.members(), user, id) catch calls.CallError(_) {
      fail error.not_found("only its head and payroll can download a closed deal's awards")
    }

    sheets.download("awards.csv", sheet)
  })
}

pub fn sheet_for(db: State, accounts: Members, user: User, id: Str) -> csv.Writer {
  sheet_of(Payout(db, user, id), accounts)
}

// All that's read from the store. `names` and `awards` are in the team's order.
pub type Payout { deal: Terms, names: List<Text>, awards: List<Award> }

pub fn Payout.new(db: State, user: User, id: Str) -> Payout {
  claim succeeds
    == (access.sees_all_awards(db, user, id)
      and db.deals.row(id) is some(saved)
      and db.saved_awards(id) is some(paid)
      and paid.size >= saved.terms.team.size)
  claim if succeeds {
    db.deals.row(id)?.terms == result.deal and every place, _ in result.deal.team {
      result.awards.get(place) is some(award) and payments.saved_award(db, id, place) == award
    }
  }

  deal = access.deal(db, user, id)
  awards = access.all_awards(db, user, id, deal) else fail calls.not_found()
  Payout { deal: deal.terms, names: account.team_names(db.names, deal.terms), awards }
}

fn sheet_of(payout: Payout, accounts: Members) -> csv.Writer {
  Payout { deal, names, awards } = payout
  var sheet =
    csv.Writer.for_people(',', [:words, :words, :words, :words, :words, :words, :general, :words])
  sheet.write_row([
    "Lessee", "Aircraft", "Name", "Email", "Discipline", "Currency", "Award", "Payment",
  ])
  for place, seat in deal.team {
    sheet.write_row([
      deal.lessee,
      deal.aircraft,
      names[place],
      accounts.get(seat.person_id)?.name else panic("a teammate's account is never removed"),
      seat.discipline.label,
      deal.currency.code,
      Money.units(awards[place].cents).text(),
      awards[place].payment.in_words(date => date.text()),
    ])
  }

  sheet
}
