import test_tabs
import server/scenarios { anonymous }
import ../share/role { Role }
import ../share/terms { terms_for }
import ./helpers/accounts { id_of, invited, signed_in }
import ./helpers/crew { Crew }
import ./helpers/office { confirming }
import ./main { play }
import ./people
import ./rounds
import ./waiting { Choice }

test "a demoted head can't download the awards until they're a head again" with scenarios {
  play(() => {
    us = Crew()
    id = us.answered_deal()
    us.close(id)
    for (role, status) in [(Role.member, 404), (Role.head, 200)] {
      signed_in("admin").send(Server.people.set_role(us.hal_id, role))
      expect signed_in("Hal").get("/deals/{id}/awards.csv").status() == status
    }
  })
}

test "the head downloads the awards, and a member, an admin or a visitor can't"
    with scenarios, test_tabs {
  play(() => {
    us = Crew()
    id = us.answered_deal()
    address: Text = "/deals/{id}/awards.csv"
    expect us.hal.get(address).status() == 404

    us.close(id)
    expect us.hal.open_tab("/deals/{id}").attribute("Download awards", "href") == address
    expect us.hal.get(address).body.lines()[1..] == [
      `"Tern Air","2 × A321neo","Ann","ann@example.com","Sales","USD","10200.00","Waiting"`,
      `"Tern Air","2 × A321neo","Bo","bo@example.com","Legal","USD","9750.00","Waiting"`,
      `"Tern Air","2 × A321neo","Cy","cy@example.com","Technical","USD","8400.00","Waiting"`,
      `"Tern Air","2 × A321neo","Di","di@example.com","Credit","USD","7650.00","Waiting"`,
    ]

    others = [copy us.ann, signed_in("admin"), anonymous()]
    expect others.map(other => other.get(address).status()) == [404, 404, 401]
  })
}

test "a sheet keeps a lessee from being read as a formula, and quotes a name's quotes and commas"
    with scenarios {
  play(() => {
    (us, (pat, _)) = (Crew(), invited("Pat", :payroll))
    us.hal.send(Server.people.invite(`Jo "JJ" Li, Jr`, "jo@example.com", :member))
    ids = us.ids[..2] + [id_of(us.hal, "Jo")]
    id = us.hal.send(Server.rounds.open(Terms { ..terms_for(ids, 300), lessee: "=1+1 Air" }))
    us.close(id)
    expect us.hal.get("/deals/{id}/awards.csv").body.lines()[1..] == [
      `"'=1+1 Air","2 × A321neo","Ann","ann@example.com","Sales","USD","100.00","Waiting"`,
      `"'=1+1 Air","2 × A321neo","Bo","bo@example.com","Legal","USD","100.00","Waiting"`,
      `"'=1+1 Air","2 × A321neo","Jo ""JJ"" Li, Jr","jo@example.com","Technical","USD","100.00","Waiting"`,
    ]

    everything = Choice { deal_ids: Set.of([id]), person_ids: Set.of(ids) }
    _ = pat.send(confirming(pat.send(Server.waiting.preview(everything))))
    expect pat.get("/runs/1/lines.csv").body.lines()[3]
      == `"1","2027-03-01","Jo ""JJ"" Li, Jr","jo@example.com","USD","100.00"`
  })
}
