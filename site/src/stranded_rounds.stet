// An admin's list of the open rounds that have lost their head.
import widgets/dialog
import ../../src/stranded { StrandedRound }

pub view StrandedRounds() {
  live found = Server.stranded.list()

  rounds = @found else return

  if rounds.is_empty() { return }
  <section>
    <hgroup>
      <h2>"Rounds that have lost their head"</h2>
      <p>
        "Nobody else may read their points or close them. Restore the head, or delete the round so that another head can open it afresh."
      </p>
    </hgroup>
    <ul class="list">
      for round in rounds {
        <li>
          <div>{round.lessee}<small>"Opened by {round.head_name}"</small></div>
          <button aria-label="Delete {round.lessee}" on.click={await delete(round)}>
            "Delete"
          </button>
        </li>
      }
    </ul>
  </section>
}

fn delete(take round: StrandedRound) {
  detail = "Everyone's points for it go too."
  if await dialog.confirm(
    "Delete {round.lessee}?",
    detail: detail,
    accept: "Delete the round",
    is_destructive: true,
  ) {
    await Server.stranded.delete(round.id)
  }
}
