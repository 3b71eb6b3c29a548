// An award, and how far it has got toward being paid.
import time

// Each date is the pay date of the run that has the award.
pub type Payment = waiting | to_be_paid(time.Date) | paid(time.Date) | nothing_to_pay

pub data Award { cents: Int, payment: Payment }

pub fn Payment.in_words(self, write_date: fn(time.Date) -> Text) -> Text {
  match self {
    :waiting => "Waiting"
    :to_be_paid(date) => "To be paid on {write_date(date)}"
    :paid(date) => "Paid on {write_date(date)}"
    :nothing_to_pay => "Nothing to pay"
  }
}
