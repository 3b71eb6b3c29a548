// A head's list of the pairs who gave each other unusually much, across their deals.
import icons { Icon }
import ../../src/pair_history { PairRecord }
import ./layout { Named, Shell }

view PairsScreen() at "/pairs" in Shell {
  live records = await Server.pair_history.list()

  <title>"Pairs"</title>
  <hgroup>
    <h1>"Pairs"</h1>
    <p>
      "These people gave each other at least 1½ times an even share, on deals that you head. Once may be chance, but every time is worth a conversation."
    </p>
  </hgroup>
  if @records.is_empty() { <p class="empty">"No pair stands out on your deals."</p> }
  <ul class="pair-history">
    for i, record in @records key i { <RecordCard record={record}/> }
  </ul>
}

view RecordCard(record: PairRecord) {
  live times = record.flagged_on.size

  <li class="card stack">
    <div class="row">
      for i, name in record.names key i {
        if i > 0 { <Icon name={icons.arrow_left_right}/> }
        <Named name={name}/>
      }
    </div>
    <p class="times">
      <strong>"{@times} of {record.both_answered.with_noun("deal", "deals")}"</strong>
      " that both answered"
    </p>
    <div class="meter"><div style.width="{@times * 100 / record.both_answered}%"></div></div>
    <div class="row">
      for deal in record.flagged_on { <a href="/deals/{deal.id}">{deal.lessee}</a> }
    </div>
  </li>
}
