// The first screen has the deals that the user heads or is named on. Payroll has its own.
import icons { Icon }
import locale
import time
import ../../src/account
import ../../src/deals { ListedDeal }
import ./closed_deals { AwardTotals, ClosedDeals }
import ./layout { Shell }
import ./payroll_home { PayrollHome }

view DealsScreen() at "/" in Shell {
  live listed = await Server.deals.list()
  live is_head = await Server.account.is_head()
  live is_payroll = await Server.account.is_payroll()
  live open = @listed.filter(is_open).sorted_by(deal => (not needs_points(deal), deal.due_on))
  live closed = @listed.filter(deal => not is_open(deal))

  if @is_payroll {
    <PayrollHome closed={@closed}/>
    return
  }
  <title>"Deals"</title>
  <header>
    <hgroup>
      <h1>"Deals"</h1>
      match @listed.count(needs_points) {
        0 => {}
        1 => <p>"One deal is waiting for your points."</p>
        count => <p>"{count} deals are waiting for your points."</p>
      }
    </hgroup>
    if @is_head {
      <a class="button primary" href="/deals/new"><Icon name={icons.plus}/>"New deal"</a>
    }
  </header>
  if @listed.is_empty() { <NoDeals is_head={@is_head}/> }
  <AwardTotals closed={@closed}/>
  if not @open.is_empty() {
    <section>
      <h2>"Open rounds"</h2>
      <div class="open-rounds">
        for deal in @open { <RoundCard deal={deal}/> }
      </div>
    </section>
  }
  if not @closed.is_empty() {
    <section><h2>"Closed deals"</h2><ClosedDeals closed={@closed}/></section>
  }
}

fn is_open(deal: ListedDeal) -> Bool { deal.standing is :asked(_) | :collecting(_) }

fn needs_points(deal: ListedDeal) -> Bool {
  deal.standing is :asked(:missing) | :asked(:carried_over)
}

view NoDeals(is_head: Bool) {
  <div class="empty">
    <Icon name={icons.plane}/>
    <h2>"You aren't on any deals yet."</h2>
    if is_head {
      <p><a href="/people">"Invite your team"</a> ", and open a deal when a lease is signed."</p>
    } else {
      <p>"When a team head names you on one, you'll find it here."</p>
    }
  </div>
}

view RoundCard(deal: ListedDeal) {
  var today = locale.local_date(Clock.now()) else time.date(Clock.now())

  <a class="card round-card" href="/deals/{deal.id}">
    <div class="sky">
      <h3>{deal.lessee}</h3>
      <p>{deal.aircraft}</p>
      <p class="pool"><strong>{locale.money(deal.pool, deal.currency.code)}</strong> " pool"</p>
      <Icon name={icons.plane}/>
    </div>
    <div class="row">
      match deal.standing {
        :asked(:missing) => <span class="badge warning">"Give your points"</span>
        :asked(:carried_over) => <span class="badge warning">"Update your points"</span>
        :asked(:sent) => <span class="badge success">"Your points are in"</span>
        :collecting(answered) => <span class="badge primary">
          "{answered} of {deal.team_size} answered"
        </span>
        :asked(:outdated) | :awarded(_) | :closed => {}
      }
      if deal.due_on < @today {
        <span class="due end danger">"Was due {locale.date(deal.due_on, :month_and_day)}"</span>
      } else {
        <span class="due end muted">"Due {locale.date(deal.due_on, :month_and_day)}"</span>
      }
    </div>
  </a>
}
