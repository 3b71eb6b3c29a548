// One deal. The server says whether the user sees it as its head, a member or payroll.
import icons { Icon }
import locale
import ../../src/deal_page { DealPage }
import ./awards_table { AwardsSection }
import ./head_side { HeadSide }
import ./layout { Shell }
import ./member_side { MemberSide }

view DealScreen(id: Text) at "/deals/{id}" in Shell {
  live deal = await Server.deal_page.get(id)

  <title>{@deal.terms.lessee}</title>
  <DealBanner deal={@deal}/>
  match @deal.side {
    :member(part) => <MemberSide deal={@deal} part={part}/>
    :head(review) => <HeadSide deal={@deal} review={review}/>
    :payroll(awards) => <AwardsSection deal={@deal} awards={awards}/>
  }
}

view DealBanner(deal: DealPage) {
  live terms = deal.terms

  <div class="sky banner">
    <hgroup>
      <h1>{@terms.lessee}</h1>
      <p>
        "{@terms.aircraft} · Signed {locale.date(@terms.signed_on)} · Headed by {deal.head_name}"
      </p>
    </hgroup>
    <dl class="stats">
      <div><dt>"Bonus pool"</dt><dd>{locale.money(@terms.pool, @terms.currency.code)}</dd></div>
      <div>
        <dt>"Each of {deal.team.size} slices"</dt>
        <dd>{locale.money(@terms.pool.div(@terms.team.size, :half_up), @terms.currency.code)}</dd>
      </div>
      if deal.closed_at is some(closed_at) {
        <div><dt>"Round closed"</dt><dd>{locale.moment_date(closed_at)}</dd></div>
      } else {
        <div><dt>"Answers due"</dt><dd>{locale.date(@terms.due_on)}</dd></div>
      }
    </dl>
    if deal.correction is some(latest) {
      closing_pool = locale.money(latest.closing_pool, @terms.currency.code)
      <p class="corrected">
        "Pool corrected on {locale.moment_date(latest.at)}. It closed with {closing_pool}."
      </p>
    }
    <Icon name={icons.plane}/>
  </div>
}
