// Where a head enters a deal's terms.
import calls
import drafts
import editing { Draft }
import router
import widgets/dialog
import ../../share/terms { Currency, Terms }
import ../../src/people { Colleague }
import ../../src/rounds
import ./layout { Field, Shell }
import ./small_team { SmallTeamWarning }
import ./team_picker { check_all_picked, TeamPicker }

view NewDealScreen() at "/deals/new" in Shell {
  live colleagues = await Server.people.colleagues()
  var draft = Draft<Terms>.blank()

  <title>"New deal"</title>
  <hgroup>
    <h1>"New deal"</h1>
    <p>"Everyone you name gets an equal slice of the pool to give to the others."</p>
  </hgroup>
  <form
    class="terms"
    edits={edit @draft}
    key={1}
    on.submit={
      check_all_picked(form)
      id = await Server.rounds.open(form)
      router.push("/deals/{id}")
    }
  >
    <drafts.Autosave name="terms"/>
    <TermsFields draft={edit @draft} colleagues={@colleagues}/>
    <footer>
      <button
        type="button"
        on.click={
          form.reset()
          router.push("/")
        }
      >
        "Cancel"
      </button>
      <button class="primary">"Open the round"</button>
    </footer>
  </form>
}

view EditDealScreen(id: Text) at "/deals/{id}/edit" in Shell {
  live saved = await Server.rounds.terms_to_edit(id)
  live colleagues = await Server.people.colleagues()
  live decision = calls.deciding_on(@saved)
  var draft = Draft.of(@saved)

  fn delete() {
    detail = "Everyone's points for it go too, and nobody gets an award."
    if await dialog.confirm(
      "Delete {@saved.lessee}?",
      detail: detail,
      accept: "Delete",
      is_destructive: true,
    ) {
      await Server.rounds.delete(id, @decision.seen)
      router.replace("/")
    }
  }

  <title>"Edit {@saved.lessee}"</title>
  <h1>"Edit {@saved.lessee}"</h1>
  <form
    class="terms"
    edits={edit @draft}
    key={id}
    on.submit={
      // allow(unchecked-edit): it saves nothing.
      check_all_picked(form)
      await Server.rounds.update(id, form)
      router.push("/deals/{id}")
    }
  >
    <drafts.Autosave name="terms"/>
    <TermsFields draft={edit @draft} colleagues={@colleagues}/>
    <p class="alert">
      "If you add or remove someone, those who have answered are asked to update their points. Until they do, their answer carries over: anyone new gets an even share, and the rest follows their points."
    </p>
    <footer>
      <button type="button" class="ghost danger" on.click={await delete()}>
        "Delete this deal"
      </button>
      <button
        type="button"
        class="end"
        on.click={
          form.reset()
          router.push("/deals/{id}")
        }
      >
        "Cancel"
      </button>
      <button class="primary">"Save"</button>
    </footer>
  </form>
}

view TermsFields(edit draft: Draft<Terms>, colleagues: List<Colleague>) {
  <div class="card stack">
    <h2>"The lease and its bonus"</h2>
    <div class="field-grid">
      <Field label="Lessee" value={edit @draft.lessee} placeholder="The airline" required/>
      <Field
        label="Aircraft"
        value={edit @draft.aircraft}
        placeholder="Such as 2 × A321neo"
        required
      />
      <Field label="Bonus pool" value={edit @draft.pool} inputmode="decimal" required/>
      <label>
        "Currency"
        <select value={edit @draft.currency}>
          for currency in Currency.all { <option value={currency.name}>{currency.code}</option> }
        </select>
      </label>
      <Field label="Signed on" type="date" value={edit @draft.signed_on} required/>
      <Field label="Answers due" type="date" value={edit @draft.due_on} required/>
    </div>
  </div>
  <div class="card stack">
    <hgroup>
      <h2>"Who worked on it"</h2>
      <p>"Name at least three people. You'll read their points, so you can't be one of them."</p>
    </hgroup>
    <TeamPicker team={edit @draft.team} colleagues={colleagues}/>
    <SmallTeamWarning team_size={@draft.team.size}/>
  </div>
}
