import test_tabs
import server/scenarios { checkpoint, wait }
import ../share/terms { seats_for, Terms, terms_for }
import ./helpers/crew { Crew, give }
import ./helpers/inbox { mailed }
import ./main { play }
import ./people
import ./rounds

test "the team is mailed a link when a round opens and closes, but no amounts" with scenarios {
  play(() => {
    us = Crew()
    opening = checkpoint()
    id = us.answered_deal()
    expect mailed(opening) == ["ann", "bo", "cy", "di"]

    since = checkpoint()
    us.close(id)
    expect mailed(since) == ["ann", "bo", "cy", "di"]
    expect since.outgoing_calls("MAIL")[0].body.trim().lines()
      == ["The round has closed. Sign in to see your award.", "", "https://app.example/deals/{id}"]
  })
}

test "an edit only mails the team if someone is added or removed" with scenarios {
  play(() => {
    us = Crew()
    id = us.open_deal()
    wait(30s)
    since = checkpoint()
    us.change(id, it => { it.team = seats_for(us.ids.reversed()) })
    expect mailed(since).is_empty()
    us.change(id, it => { it.team = seats_for(us.ids[1..]) })
    expect mailed(since) == ["bo", "cy", "di"]

    adding = checkpoint()
    us.change(id, it => { it.team = seats_for(us.ids) })
    expect mailed(adding) == ["ann", "bo", "cy", "di"]

    // This is the first team again, so the mail mustn't say that every earlier answer is for
    // another.
    expect adding.outgoing_calls("MAIL").count(
      sent => sent.body.contains("An answer that was written for another team carries over")
    ) == 3
  })
}

test "a line break in a lessee's name doesn't stop the mail" with scenarios {
  play(() => {
    us = Crew()
    since = checkpoint()
    _ = us.hal.send(Server.rounds.open(Terms { ..terms_for(us.ids), lessee: "Aéro\r\nBcc: x" }))
    expect mailed(since) == ["ann", "bo", "cy", "di"]
  })
}

test "only the head can send a reminder, which goes to those who haven't answered"
    with scenarios, test_tabs {
  play(() => {
    us = Crew()
    id = us.answered_deal()
    wait(30s)
    since = checkpoint()
    expect us.ann.send(Server.rounds.remind(id)) fails e and e.kind is :forbidden
    us.hal.open_tab("/deals/{id}").click("Send a reminder")
    expect mailed(since) == ["di"]

    give(us.di, id, [30, 30, 40])
    expect us.hal.send(Server.rounds.remind(id)) fails e and e.message == "Everyone has answered."
  })
}

test "a head isn't told that a reminder is on its way to someone who is disabled"
    with scenarios, test_tabs {
  play(() => {
    us = Crew()
    tab = us.hal.open_tab("/deals/{us.answered_deal()}")
    us.hal.send(Server.people.set_disabled(us.ids[3], true))
    tab.click("Send a reminder")
    expect not tab.screen().contains("on its way")
    expect tab.screen().contains("Those who haven't answered have had their accounts disabled.")
  })
}

type Progress = answered | silent | disabled

test "a reminder is accepted just when someone is then mailed" with scenarios {
  (cy, di) = (each(Progress.all), each(Progress.all))
  play(() => {
    us = Crew()
    id = us.open_deal()
    for place, progress in [Progress.answered, Progress.answered, cy, di] {
      if progress is :answered { give(us.team()[place], id, [30, 30, 40]) }
      if progress is :disabled { us.hal.send(Server.people.set_disabled(us.ids[place], true)) }
    }

    wait(30s)
    since = checkpoint()
    status = us.hal.post_call(Server.rounds.remind(id)).status()
    reminded = mailed(since)
    expect status == (if reminded.is_empty() { 400 } else { 200 })
    expect reminded.has("cy") == (cy is :silent) and reminded.has("di") == (di is :silent)
  })
}

test "someone whose answer was carried over is reminded to update it" with scenarios, test_tabs {
  play(() => {
    us = Crew()
    id = us.answered_deal()
    us.change(id, it => { it.team = seats_for(us.ids[1..]) })
    tab = us.hal.open_tab("/deals/{id}")
    wait(30s)
    first = checkpoint()
    tab.click("Send a reminder")
    expect mailed(first) == ["bo", "cy", "di"]
    expect first.outgoing_calls("MAIL di@example.com")[0].body.contains("divided evenly")
    for_bo = copy first.outgoing_calls("MAIL bo@example.com")[0].body
    expect for_bo.contains("carries over") and not for_bo.contains("evenly")

    for member in [copy us.cy, copy us.di] { give(member, id, [50, 50]) }
    wait(15s)
    second = checkpoint()
    tab.click("Send a reminder")
    expect mailed(second) == ["bo"]

    us.hal.send(Server.people.set_disabled(us.ids[1], true))
    expect us.hal.send(Server.rounds.remind(id)) fails e
      and e.message
        == "Those who haven't sent or updated their points have had their accounts disabled."
  })
}
