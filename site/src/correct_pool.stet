// Where a head corrects a closed deal's pool.
import calls
import icons { Icon }
import locale
import widgets/dialog
import ../../src/correction
import ../../src/deal_page { DealPage }
import ./layout { Field }

pub view CorrectPool(deal: DealPage) {
  live decision = calls.deciding_on(deal.terms.pool)
  live currency = deal.terms.currency.code
  var is_open = false

  <button class="ghost" on.click={@is_open = true}>
    <Icon name={icons.pencil}/>"Correct the pool"
  </button>
  if @is_open {
    <dialog.Dialog aria-label="Correction" on.close={@is_open = false}>
      <h2>"Correct the pool?"</h2>
      <form
        on.submit={
          await Server.correction.correct(deal.id, @decision.seen, form)
          @is_open = false
        }
      >
        <p>
          "It's now {locale.money(deal.terms.pool, @currency)}. The awards are worked out again from the same points, and the team is mailed."
        </p>
        <Field label="New pool in {@currency}" name="pool" inputmode="decimal" required/>
        <footer>
          <button type="button" on.click={@is_open = false}>"Cancel"</button>
          <button class="primary">"Confirm"</button>
        </footer>
      </form>
    </dialog.Dialog>
  }
}
