// The people and the three closed deals that the scenes about pay runs share.
import calls { ExportCall }
import server/scenarios { TestClient }
import ../../share/payment { Payment }
import ../../share/terms { day, Money, Terms, terms_for }
import ../pay_runs
import ../rounds
import ../statement { Statement }
import ../waiting { Choice, Preview }
import ./accounts { invited }
import ./crew { close, Crew, give, own_part }

// Pat and Quin are payroll. Tern is Hal's, and Skua and Auk are Ida's. `ids` are those of Ann, Bo,
// Cy, Di and Ed, in that order.
pub data Office {
  us: Crew,
  ed: TestClient,
  pat: TestClient,
  quin: TestClient,
  ida: TestClient,
  pat_id: Text,
  ida_id: Text,
  ids: List<Text>,
  tern: Text,
  skua: Text,
  auk: Text,
}

// Tern pays Ann 10,200, Bo 9,750, Cy 8,400 and Di 7,650. Skua pays Ann 3,750, Bo 5,250 and Ed 0.
// Auk pays EUR 2,000.10 to each of Ann, Cy and Ed.
pub fn Office.new() -> Office {
  (us, (ed, ed_id), (ida, ida_id)) = (Crew(), invited("Ed"), invited("Ida", :head))
  tern = us.answered_deal()
  us.close(tern)

  for_skua = terms_for([us.ids[0], us.ids[1], ed_id], 9_000)
  skua = ida.send(Server.rounds.open(Terms { ..for_skua, lessee: "Skua Air" }))
  for member in [copy us.ann, copy us.bo] { give(member, skua, [100, 0]) }
  give(ed, skua, [25, 75])
  close(ida, skua)

  for_auk = terms_for([us.ids[0], us.ids[2], ed_id], 6_000.30)
  auk = ida.send(Server.rounds.open(Terms { ..for_auk, lessee: "Auk Air", currency: :eur }))
  close(ida, auk)

  ((pat, pat_id), (quin, _)) = (invited("Pat", :payroll), invited("Quin", :payroll))
  Office { ids: us.ids + [ed_id], us, ed, pat, quin, ida, pat_id, ida_id, tern, skua, auk }
}

// The day on which a scene starts.
pub const today = "2027-03-01"

pub fn Office.preview(self, leaving_out: [Text] = []) -> Preview {
  kept = ([@tern, @skua, @auk] + @ids).filter(id => not leaving_out.has(id))
  @pat.send(Server.waiting.preview(Choice { deal_ids: Set.of(kept), person_ids: Set.of(kept) }))
}

pub fn confirming(seen: Preview, pay_date: Str = today) -> ExportCall<Int> {
  Server.pay_runs.confirm(day(pay_date), seen.picks, seen.amounts)
}

// Pat makes a run, without the deals and the people that are listed. Returns its number.
pub fn Office.make_run(self, leaving_out: [Text] = [], pay_date: Str = today) -> Int {
  @pat.send(confirming(@preview(leaving_out), pay_date))
}

pub fn lines_of(shown: Statement) -> List<Text> {
  shown.lines.map(line => "{line.payee.name} {line.currency.code} {Money.units(line.cents)}")
}

pub fn totals_of(shown: Statement) -> List<Text> {
  shown.totals.map(total => "{total.currency.code} {Money.units(total.cents)}")
}

pub fn Office.run(self, number: Int) -> Statement { @quin.send(Server.pay_runs.get(number)).shown }
pub fn Office.waiting(self) -> Statement { @quin.send(Server.waiting.list()) }

// The lines of a run of everything.
pub const all_seven: List<Text> = [
  "Ann EUR 2000.10", "Ann USD 13950.00", "Bo USD 15000.00", "Cy EUR 2000.10", "Cy USD 8400.00",
  "Di USD 7650.00", "Ed EUR 2000.10",
]

pub fn own_payment(member: TestClient, id: Str) -> Payment {
  own_part(member, id).award?.payment else panic("the round is still open")
}
