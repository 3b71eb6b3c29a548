import test_tabs
import server/scenarios { anonymous }
import ./account { signed_in }
import ./crew { Crew }
import ./main { play }
import ./people
import ./roles { Role }

test "a demoted head can't download the awards until they're a head again" with scenarios {
  play(() => {
    us = Crew()
    id = us.answered_deal()
    us.close(id)
    for (role, status) in [(Role.member, 404), (Role.head, 200)] {
      signed_in("admin").send(Server.people.set_role(us.hal_id, role))
      expect signed_in("Hal").get("/deals/{id}/awards.csv").status() == status
    }
  })
}

test "the head downloads the awards, and nobody else can" with scenarios, test_tabs {
  play(() => {
    us = Crew()
    id = us.answered_deal()
    address: Text = "/deals/{id}/awards.csv"
    expect us.hal.get(address).status() == 404

    us.close(id)
    expect us.hal.open_tab("/deals/{id}").attribute("Download for payroll", "href") == address
    expect us.hal.get(address).body.lines()[1..] == [
      `"Tern Air","2 × A321neo","Ann","ann@example.com","Sales","USD","10200.00"`,
      `"Tern Air","2 × A321neo","Bo","bo@example.com","Legal","USD","9750.00"`,
      `"Tern Air","2 × A321neo","Cy","cy@example.com","Technical","USD","8400.00"`,
      `"Tern Air","2 × A321neo","Di","di@example.com","Credit","USD","7650.00"`,
    ]

    others = [copy us.ann, signed_in("admin"), anonymous()]
    expect others.map(other => other.get(address).status()) == [404, 404, 401]
  })
}
