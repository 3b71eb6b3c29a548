import test_tabs
import server/scenarios
import ../share/terms { terms_for }
import ./deal_page
import ./deals
import ./helpers/accounts { invited, signed_in }
import ./helpers/crew { Crew, give, refused_as_teammate }
import ./main { play }
import ./people
import ./rounds

test "someone who is no longer a head can't read their deals' points" with scenarios {
  play(() => {
    us = Crew()
    id = us.answered_deal()
    signed_in("admin").send(Server.people.set_role(us.hal_id, :member))
    expect signed_in("Hal").send(Server.deal_page.get(id)) fails e and e.kind is :not_found
    expect signed_in("Hal").send(Server.deals.list()).is_empty()
    expect signed_in("admin").send(Server.stranded.list()).size == 1
  })
}

test "an admin can delete a round only if it's open and its head has gone"
    with scenarios, test_tabs {
  play(() => {
    (us, admin, (ida, _)) = (Crew(), signed_in("admin"), invited("Ida", :head))
    (open, closed) = (us.answered_deal(), us.answered_deal())
    us.close(closed)
    expect admin.send(Server.stranded.list()).is_empty()
    expect admin.send(Server.stranded.delete(open)) fails e and e.kind is :not_found

    admin.send(Server.people.set_disabled(us.hal_id, true))
    expect admin.send(Server.stranded.delete(closed)) fails e and e.kind is :not_found
    expect ida.send(Server.stranded.delete(open)) fails e and e.kind is :forbidden
    tab = admin.open_tab("/people")
    tab.click("Delete Tern Air")
    tab.click("Delete the round")
    expect us.ann.send(Server.deals.list()).map(deal => copy deal.id) == [closed]
  })
}

test "an admin on the team can't take its head away or delete the round, and another admin can"
    with scenarios, test_tabs {
  play(() => {
    (us, admin) = (Crew(), signed_in("admin"))
    id = us.answered_deal()
    admin.send(Server.people.set_role(us.ids[0], :admin))
    expect us.ann.send(Server.people.set_disabled(us.hal_id, true)) fails e
      and e.message == refused_as_teammate
    expect us.ann.send(Server.people.set_role(us.hal_id, :member)) fails e
      and e.message == refused_as_teammate

    admin.send(Server.people.set_role(us.hal_id, :member))
    tab = us.ann.open_tab("/people")
    tab.click("Delete Tern Air")
    tab.click("Delete the round")
    expect tab.screen().contains(refused_as_teammate) and us.bo.send(Server.deals.list()).size == 1
    admin.send(Server.stranded.delete(id))
    expect us.bo.send(Server.deals.list()).is_empty()
  })
}

test "a round takes answers while its head is disabled, and is theirs again once they're enabled"
    with scenarios {
  play(() => {
    (us, admin) = (Crew(), signed_in("admin"))
    id = us.hal.send(Server.rounds.open(terms_for(us.ids[..3], 900)))
    give(us.ann, id, [80, 20])
    admin.send(Server.people.set_disabled(us.hal_id, true))
    expect admin.send(Server.stranded.list()).map(round => copy round.id) == [id]
    give(us.bo, id, [10, 90])

    admin.send(Server.people.set_disabled(us.hal_id, false))
    expect admin.send(Server.stranded.delete(id)) fails e
      and e.message == "That round has been deleted, or has its head back."
    back = Crew { ..us, hal: signed_in("Hal") }
    back.close(id)
    expect back.awards(id) == [180_00, 390_00, 330_00]
  })
}
