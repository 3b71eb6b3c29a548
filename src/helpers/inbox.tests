// The mail that the server has sent.
import server/scenarios { Checkpoint, becomes_true, last_as_reply, wait }
import ./accounts { address_of }

// Waits for the mail to go, and returns whom it went to.
pub fn mailed(since: Checkpoint) -> List<Text> {
  wait(30s)
  since.outgoing_calls("MAIL").map(sent => Text(sent.text.cut('@').0[5..])).sorted()
}

// Returns the code in the newest mail to them, which starts with a link that ends in it.
pub fn mailed_code(name: Str, since: Checkpoint) -> Text {
  to_them: Text = "MAIL {address_of(name)}"
  expect becomes_true(20s, () => not since.outgoing_calls(to_them).is_empty())
  line = copy last_as_reply(since.outgoing_calls(to_them)).body.lines()[0]
  Text(line.cut('#').1 else panic("the mail has no link"))
}
