// Says whether an award has been paid.
import locale
import ../../share/payment { Payment }

pub fn payment_label(state: Payment) -> Text { state.in_words(date => locale.date(date)) }

pub view PaymentBadge(state: Payment) {
  <span
    class="badge payment"
    class.warning={state is :waiting}
    class.primary={state is :to_be_paid(_)}
    class.success={state is :paid(_)}
  >
    {payment_label(state)}
  </span>
}
