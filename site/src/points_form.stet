// Where a member divides their hundred points.
import calls
import editing { Draft }
import form_state
import locale
import router
import widgets/dialog
import widgets/toasts
import ../../share/answer { all_points, Points }
import ../../share/even_spread
import ../../src/deal_page { DealPage, OwnPart, Teammate }
import ../../src/points
import ./layout { Named }
import ./small_team { SmallTeamWarning }

pub view PointsForm(deal: DealPage, part: OwnPart) {
  var draft = Draft.of(part.sheet)
  live given = @draft.gifts.sum(gift => gift.points.value() else 0)

  // A draft keeps a row that has been typed in, even once its person has been taken off the team.
  task drop_departed {
    restart on deal.terms.team

    @draft.gifts.retain(gift => deal.team.any(person => person.id == gift.person_id.value()))
  }

  task warn_of_unsent {
    run while form_state.is_dirty("points")

    await router.ask_before_leaving("Leave without sending your points?")
  }

  fn spread_evenly() {
    giver = deal.team.find_where(
      person => part.sheet.gifts.all(gift => gift.person_id != person.id)
    ) else panic("a sheet has no line for its author")
    for edit gift in @draft.gifts {
      receiver = deal.team.find_where(person => person.id == gift.person_id.value())
        else panic("drop_departed leaves only teammates")
      gift.points.set(even_spread.points(giver, receiver, deal.team.size))
    }
  }

  // Points are private, so they aren't kept on a device that someone else may use.
  <form
    id="points"
    class="card"
    data-never-store=""
    edits={edit @draft}
    key={deal.id}
    on.submit={
      await Server.points.send(deal.id, form)
      toasts.show("Your points have been sent.", kind: :success)
    }
  >
    <div class="row">
      <h2>"Your hundred points"</h2>
      <button type="button" class="ghost small end" on.click={spread_evenly()}>
        "Spread evenly"
      </button>
    </div>
    <SmallTeamWarning team_size={deal.team.size}/>
    <ul class="gifts">
      for i, gift in @draft.gifts {
        person = deal.team.first_where(it => it.id == gift.person_id.value()) else continue
        <GiftRow deal={deal} person={person} amount={edit @draft.gifts[i].points}/>
      }
    </ul>
    <Tally given={@given}/>
    <div>
      <label>
        "Your reason"
        <textarea
          value={edit @draft.reason}
          required
          placeholder="Who made the difference, and how?"
        ></textarea>
      </label>
    </div>
    <footer>
      if part.status is not :missing { <WithdrawButton deal_id={deal.id} part={part}/> }
      <button class="primary">
        if part.status is :missing { "Send my points" } else { "Update my points" }
      </button>
    </footer>
  </form>
}

view GiftRow(deal: DealPage, person: Teammate, edit amount: Draft<Points>) {
  live chosen: Points = @amount.value() else 0
  live worth = deal.terms.pool.mul_div(@chosen, all_points * deal.team.size, :half_up)
    else panic("a part of the pool is less than the pool")

  <li>
    <Named name={person.name} detail={person.discipline.label}/>
    <input
      type="range"
      min="0"
      max="100"
      tabindex="-1"
      aria-label="Slider for {person.name}"
      value={@chosen}
      on.input={@amount.set(value)}
    />
    <div>
      <input inputmode="numeric" aria-label="Points for {person.name}" value={edit @amount}/>
    </div>
    <span class="worth number muted">
      {locale.money(@worth, deal.terms.currency.code, decimals: 0)}
    </span>
  </li>
}

view Tally(given: Int) {
  live left = all_points - given

  <div class="tally" class.done={@left == 0} class.over={@left < 0}>
    <div class="meter"><div style.width="{min(given, all_points)}%"></div></div>
    <p role="status">
      if @left == 0 {
        "All 100 given"
      } else if @left > 0 {
        "{@left} left to give"
      } else {
        "{-@left} too many"
      }
    </p>
  </div>
}

view WithdrawButton(deal_id: Str, part: OwnPart) {
  live decision = calls.deciding_on(part.sheet)

  <button
    type="button"
    class="ghost"
    on.click={
      detail = "Unless you answer again, your slice will be divided evenly among the others."
      if await dialog.confirm("Withdraw your answer?", detail: detail, accept: "Withdraw") {
        await Server.points.withdraw(deal_id, @decision.seen)
      }
    }
  >
    "Withdraw my answer"
  </button>
}
