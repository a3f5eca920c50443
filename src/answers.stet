// Mails the baker's answer to a neighbor, who may be in the kitchen and not looking at the page.
import error
import smtp
import server/backend { Tx }
import server/jobs
import server/mail
import ../share/bake { stay_of }
import ../share/plan { Stay }
import ../share/steps { advice, steps_for }
import ./access
import ./days
import ./mail_settings { Mailer }
import ./state { OvenDay, Request, database }

// A job holds a request's id, and each try says how that request stands then.
data Answers {}
Answers is jobs.Queue { name = "answers" }

pub fn tell(edit tx: Tx, neighbor_id: Str, request_id: Str) {
  Answers {}.add(edit tx, neighbor_id, request_id)
}

// Runs until the server stops. account_mail logs what's wrong with the settings.
pub fn send_all() {
  (mailer, site_url) = (mail_settings.mailer(), mail_settings.site_url()) catch _ { return }

  // One at a time for each neighbor, so that an old slot can't arrive after a newer one.
  options = jobs.Options { max_concurrent_per_owner: 1 }
  Answers {}.run_calls(
    database,
    :one_peer,
    job => send(mailer, site_url, job.value),
    options: options,
  )
}

fn send(mailer: Mailer, site_url: Href, request_id: Str) {
  db = database.state()
  (neighbor_id, request) = access.addressed_request(db, request_id)
  (day, now) = (db.day_of(request), Clock.now())
  neighbor = database.members().get(neighbor_id) else panic("whoever has asked keeps an account")
  if neighbor.disabled or day.closes_at() <= now { return }
  (subject, news) = letter(request_id, request, day, now) else return
  others = access.addressed_on(db, neighbor_id, request.day_id).filter(row => row.0 != request_id)
  address = smtp.Address.parse_international(neighbor.name)
    else fail jobs.give_up(error.other("bad address"))

  link: Href = "{site_url}/bakes"
  message = smtp.Mail {
    sender: smtp.Mailbox { name: "Room in the Oven", address: mailer.sender },
    to: [smtp.Mailbox { name: "", address }],
    subject,
    text: "{news}{other_slots(others, day, now)}\n\nYour bakes are always up to date at {link}\n",
  }

  jobs.require_sent(mail.try_send_smtp(mailer.relay, "", message))
}

// Returns the subject and the text, or none if there's nothing to say.
fn letter(id: Str, request: Request, day: OvenDay, now: Moment) -> (Text, Text)? {
  (dish, date) = (request.bake.dish, days.zone_of(day).format("%A, %b %-d", day.opening.at))
  if stay_of(id, request.bake, request.status) is some(stay) {
    return (
      "Your oven time on {date}",
      "{dish} has a place. These times replace any earlier ones.\n\n{times(request, stay, day, now)}",
    )
  }

  match request.status {
    :declined(reason) =>
      ("No room in the oven on {date}", "The baker can't take {dish}. She says:\n\n{reason}")
    :waiting =>
      ("You're waiting for room on {date}", "{dish} is waiting again, and has no slot for now.")
    else => none
  }
}

// Two bakes may have the same name, so news of one mustn't read as the end of another's slot.
fn other_slots(others: [(Text, Request)], day: OvenDay, now: Moment) -> Text {
  var text = ""
  for (id, request) in others {
    stay = stay_of(id, request.bake, request.status) else continue
    text.add("\n\nAnother of your bakes that day, {request.bake.dish}, has these times:\n\n")
    text.add(times(request, stay, day, now))
  }

  text
}

fn times(request: Request, stay: Stay, day: OvenDay, now: Moment) -> Text {
  (bakery, shaped_at) = (days.zone_of(day), request.shaped_at(day, now))
  var lines: List<Text> = steps_for(stay, shaped_at).map(
    step => "{step.task.label}: {bakery.format("%A %-I:%M %p", day.opening.plus(step.minute))}"
  )

  if advice(stay, shaped_at, day.opening.minute_of(now)) is some(words) { lines.push(words) }
  lines.join("\n")
}
