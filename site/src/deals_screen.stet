// The first screen lists the deals that the user heads or is named on.
import locale
import ../../src/deals
import ./layout { Shell }

view DealsScreen() at "/" in Shell {
  live listed = await Server.deals.list()

  <title>"Deals"</title>
  <h1>"Deals"</h1>
  if @listed.is_empty() { <p class="empty">"You aren't on any deals yet."</p> }
  <ul class="list">
    for deal in @listed {
      <li>
        <div>{deal.lessee}<small>{deal.aircraft}</small></div>
        {locale.money(deal.pool, deal.currency.code)}
      </li>
    }
  </ul>
}
