// A head's list of the pairs who gave each other unusually much, across their deals.
import icons { Icon }
import ../../src/pair_history { PairRecord }
import ./layout { Named, Shell }

view PairsScreen() at "/pairs" in Shell {
  live records = await Server.pair_history.list()

  <title>"Pairs"</title>
  <hgroup>
    <h1>"Pairs"</h1>
    <p>
      "These people gave each other at least 1½ times an even share, on deals that you head. Once may be chance, but every time is worth a conversation."
    </p>
  </hgroup>
  if @records.is_empty() { <p class="empty">"No pair stands out on your deals."</p> }
  <ul class="list pair-history">
    for i, record in @records key i { <RecordRow record={record}/> }
  </ul>
}

view RecordRow(record: PairRecord) {
  <li>
    <div class="row">
      for i, name in record.names key i {
        if i > 0 { <Icon name={icons.arrow_left_right}/> }
        <Named name={name}/>
      }
    </div>
    <div class="row">
      <span class="badge" class.warning={record.flagged_on.size > 1}>
        "{record.flagged_on.size} of {record.both_answered.with_noun("deal", "deals")} that both answered"
      </span>
      for deal in record.flagged_on { <a href="/deals/{deal.id}">{deal.lessee}</a> }
    </div>
  </li>
}
