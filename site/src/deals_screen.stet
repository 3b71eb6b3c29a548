// The first screen lists the deals that the user heads or is named on.
import locale
import ../../src/account
import ../../src/deals
import ./layout { Shell }

view DealsScreen() at "/" in Shell {
  live listed = await Server.deals.list()
  live is_head = await Server.account.is_head()

  <title>"Deals"</title>
  <header>
    <h1>"Deals"</h1>
    if @is_head { <a class="button primary" href="/deals/new">"New deal"</a> }
  </header>
  if @listed.is_empty() { <p class="empty">"You aren't on any deals yet."</p> }
  <ul class="list">
    for deal in @listed {
      <li>
        <div><a href="/deals/{deal.id}">{deal.lessee}</a><small>{deal.aircraft}</small></div>
        {locale.money(deal.pool, deal.currency.code)}
      </li>
    }
  </ul>
}
