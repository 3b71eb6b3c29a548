// How far an open round has got, and what its head can do about it.
import calls { Seen }
import icons { Icon }
import locale
import widgets/dialog
import widgets/toasts
import ../../share/answer { AnswerStatus }
import ../../src/closing { Round }
import ../../src/deal_page { DealPage }
import ../../src/review { Review }
import ../../src/rounds

pub view RoundStatus(deal: DealPage, review: Review) {
  live waiting = names_with(:missing, deal, review)
  live carried = names_with(:carried_over, deal, review)
  live answered = deal.team.size - @waiting.size

  <div class="card round-status">
    <div class="stack">
      <h2>"{@answered} of {deal.team.size} answered"</h2>
      <div class="meter"><div style.width="{@answered * 100 / deal.terms.team.size}%"></div></div>
      <p class="muted">
        if @waiting.is_empty() {
          "The round is ready to close."
        } else {
          "Waiting for {locale.list(@waiting)}."
        }
      </p>
      if not @carried.is_empty() {
        <p class="muted">"Carried over, and not yet updated: {locale.list(@carried)}."</p>
      }
    </div>
    <div class="row">
      <a class="button ghost" href="/deals/{deal.id}/edit"><Icon name={icons.pencil}/>"Edit"</a>
      if not @waiting.is_empty() or not @carried.is_empty() {
        <button
          on.click={
            await Server.rounds.remind(deal.id)
            toasts.show("The reminder is on its way.", kind: :success)
          }
        >
          <Icon name={icons.mail}/>"Send a reminder"
        </button>
      }
      <button class="primary" on.click={await close_round(deal, review)}>
        <Icon name={icons.plane_landing}/>"Close the round"
      </button>
    </div>
  </div>
}

fn names_with(status: AnswerStatus, deal: DealPage, shown: Review) -> List<Text> {
  var names = List<Text>()
  for place, response in shown.responses {
    if response.status == status { names.push(deal.team[place].name) }
  }

  names
}

// This decides on the round as it was when the question was asked. If an answer comes in while
// that's showing, the server refuses.
fn close_round(take deal: DealPage, take shown: Review) {
  waiting = names_with(:missing, deal, shown)
  var detail = "The points become money. Each member sees their own award, and payroll sees them all. This can't be undone."
  if not waiting.is_empty() {
    detail =
      "There's no answer from {locale.list(waiting)}, which counts as an even division. {detail}"
  }

  if await dialog.confirm("Close the round?", detail: detail, accept: "Close and award") {
    // allow(unchecked-edit): answers are meant to keep coming in while the head watches
    seen = Seen.of(Round { terms: deal.terms, responses: shown.responses })
    await Server.closing.close(deal.id, seen)
  }
}
