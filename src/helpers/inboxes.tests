// What the neighbors have been mailed. Each of these first waits for the mail to go out.
import server/scenarios { Checkpoint, last_as_reply, wait }

// The text of the newest mail to them, or "" if there has been none.
pub fn newest_mail(name: Str, since: Checkpoint) -> Text {
  wait(20s)
  sent = since.outgoing_calls("MAIL {name}@example.com")
  if sent.is_empty() { "" } else { copy last_as_reply(sent).body }
}

// How many mails Ann and Bo have each been sent.
pub fn mail_counts(since: Checkpoint) -> List<Int> {
  wait(20s)
  ["ann", "bo"].map(name => Int(since.outgoing_calls("MAIL {name}@example.com").size))
}
