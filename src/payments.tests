// What payroll, a head and a member are each shown of a closed deal's awards and their payments.
import test_tabs { css }
import server/scenarios
import ../share/terms { terms_for }
import ./deal_page
import ./deals
import ./helpers/accounts { invited, signed_in }
import ./helpers/crew { Crew, give }
import ./helpers/office { Office }
import ./main { play }
import ./pay_runs
import ./people
import ./rounds

test "payroll sees a closed deal's terms, head and awards, even once its head has gone"
    with scenarios, test_tabs {
  play(() => {
    (us, admin, (pat, _)) = (Crew(), signed_in("admin"), invited("Pat", :payroll))
    (id, open) = (us.answered_deal(), us.answered_deal())
    us.close(id)
    heads_sheet = us.hal.get("/deals/{id}/awards.csv").body
    admin.send(
      each(Server.people.set_disabled(us.hal_id, true), Server.people.set_role(us.hal_id, :member))
    )

    tab = pat.open_tab("/")
    tab.click(css(".row-link", text: "Tern Air"))
    expect tab.is_visible("2 × A321neo · Signed Feb 26, 2027 · Headed by Hal")
    expect tab.texts(css(".awards strong")) == ["$10,200.00", "$9,750.00", "$8,400.00", "$7,650.00"]
    expect tab.texts(css("h2")) == ["Awards"]
    expect pat.send(Server.deal_page.get(id)).side is :payroll(_)
    expect pat.get("/deals/{id}/awards.csv").body == heads_sheet

    expect pat.send(Server.deals.list()).map(deal => copy deal.id) == [id]
    expect pat.send(Server.deal_page.get(open)) fails e and e.kind is :not_found
    expect pat.get("/deals/{open}/awards.csv").status() == 404
  })
}

test "a member, and a head who is closing, are told that payroll sees awards"
    with scenarios, test_tabs {
  play(() => {
    us = Crew()
    address = "/deals/{us.answered_deal()}"
    (ann, hal) = (us.ann.open_tab(address), us.hal.open_tab(address))
    expect ann.has_text(css(".ground-rules"), "Only the two of you and payroll can see your award.")
    hal.click("Close the round")
    expect hal.has_text(css("dialog"), "payroll sees them all")
  })
}

test "before any run, an award reads as waiting, or as nothing to pay" with scenarios, test_tabs {
  play(() => {
    us = Crew()
    id = us.hal.send(Server.rounds.open(terms_for(us.ids[..3])))
    for member in us.team()[..2] { give(member, id, [100, 0]) }
    us.close(id)
    for address in ["/", "/deals/{id}"] {
      expect us.ann.open_tab(address).texts(css(".payment")) == ["Waiting"]
      expect us.cy.open_tab(address).texts(css(".payment")) == ["Nothing to pay"]
    }

    expect us.hal.open_tab("/deals/{id}").texts(css(".payment"))
      == ["Waiting", "Waiting", "Nothing to pay"]
    sheet = us.hal.get("/deals/{id}/awards.csv").body
    expect sheet.lines()[0].ends_with("Currency,Award,Payment")
    expect sheet.lines()[3].ends_with(`"0.00","Nothing to pay"`)
  })
}

test "a member sees just their own payment, and a head each one on their deal"
    with scenarios, test_tabs {
  play(() => {
    office = Office()
    number = office.make_run(leaving_out: [office.ids[1]], pay_date: "2027-03-08")
    expect office.pat.send(Server.pay_runs.mark_paid(number)) fails e and e.kind is :invalid
    (tern, due) = ("/deals/{office.tern}", "To be paid on Mar 8, 2027")
    (ann, bo) = (office.us.ann.open_tab(tern), office.us.bo.open_tab(tern))
    expect ann.texts(css(".payment")) == [due] and not ann.screen().contains("Waiting")
    expect bo.texts(css(".payment")) == ["Waiting"] and not bo.screen().contains("paid on")
    expect office.us.hal.open_tab(tern).texts(css(".payment")) == [due, "Waiting", due, due]
    expect office.ed.open_tab("/deals/{office.skua}").texts(css(".payment")) == ["Nothing to pay"]
    expect office.ed.open_tab("/").texts(css(".payment")) == [due, "Nothing to pay"]
    sheet = office.us.hal.get("{tern}/awards.csv").body
    expect sheet.lines()[1].ends_with(`"10200.00","To be paid on 2027-03-08"`)
    expect sheet.lines()[2].ends_with(`"9750.00","Waiting"`)

    scenarios.move_clock(168h)
    office.pat.send(Server.pay_runs.mark_paid(number))
    expect office.us.di.open_tab("/").texts(css(".payment")) == ["Paid on Mar 8, 2027"]
    expect office.us.hal.get("{tern}/awards.csv").contains(`"7650.00","Paid on 2027-03-08"`)
  })
}
