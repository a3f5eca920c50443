// A neighbor's own requests, with the baker's answers.
import calls
import widgets/dialog
import ../../share/bake { stay_of }
import ../../src/requests { MyRequest }
import ./itinerary { Itinerary }
import ./layout { Shell }
import ./notes { BakersNote }
import ./unsent_request
import ./wording

fn is_over(request: MyRequest) -> Bool { request.now >= request.day.oven.closing() }

fn is_current(request: MyRequest) -> Bool {
  not is_over(request) and request.status is not :withdrawn
}

// On each day, the bakes that have a slot come first, in the order that they go in.
fn place_in_line(request: MyRequest) -> (Moment, Int) {
  (request.day.opening.at, if request.status is :placed(start) { start } else { Int.max_value() })
}

view BakesScreen() at "/bakes" in Shell {
  live mine = await Server.requests.mine()
  live current = @mine.filter(is_current).sorted_by(place_in_line)
  live earlier = @mine.filter(request => not is_current(request)).reversed()

  <title>"My bakes"</title>
  <header>
    <h1>"My bakes"</h1>
    <a class="button" href="/">"New request"</a>
  </header>
  if @current.is_empty() {
    <p class="empty">
      "You have nothing coming up. When you ask for room, the baker's answer will be here."
    </p>
  }
  for request in @current { <RequestCard request={request}/> }
  if not @earlier.is_empty() {
    <section>
      <h2>"Earlier"</h2>
      <ul class="list earlier">
        for request in @earlier {
          <li>
            <div>
              {request.bake.dish}
              <small>"{wording.date(request.day.opening)} · {outcome(request)}"</small>
            </div>
            <AskAgain request={request}/>
          </li>
        }
      </ul>
    </section>
  }
}

fn outcome(request: MyRequest) -> Text {
  match request.status {
    :waiting => "The day passed without an answer"
    :placed(start) => "Its slot was {wording.clock(request.day.opening, start)}"
    :declined(reason) => "Declined: “{reason}”"
    :withdrawn => "You withdrew it"
  }
}

view RequestCard(request: MyRequest) {
  live bake = request.bake

  <article class="card stack request" aria-label={@bake.dish}>
    <div class="row">
      <hgroup>
        <h2>{@bake.dish}</h2>
        <p>{wording.date(request.day.opening)}</p>
      </hgroup>
      match request.status {
        :placed(_) => <span class="badge success end">"Has a place"</span>
        :declined(_) => <span class="badge end">"Declined"</span>
        else => <span class="badge warning end">"Waiting for the baker"</span>
      }
    </div>
    if stay_of(request.id, @bake, request.status) is some(stay) {
      <Itinerary day={request.day} stay={stay} shaped_at={request.shaped_at} now={request.now}/>
    } else if request.status is :declined(reason) {
      <BakersNote note={reason}/>
    } else {
      <p>
        "Wait for her answer before you start. You'll get an email, and your times will show here."
      </p>
    }
    if request.status.is_open() { <BakersNote note={request.day.note}/> }
    <div class="row request-foot">
      <p class="muted needs">{wording.needs(@bake.needs)}</p>
      <RequestButtons request={request}/>
    </div>
  </article>
}

view RequestButtons(request: MyRequest) {
  live dish = request.bake.dish
  live decision = calls.deciding_on(request.version)

  fn withdraw() {
    detail = "Any place that it has in the oven will be free for someone else."
    if await dialog.confirm(
      "Withdraw {@dish}?",
      detail: detail,
      accept: "Withdraw",
      decline: "Keep it",
      is_destructive: true,
    ) {
      await Server.requests.withdraw(@decision.seen)
    }
  }

  <div class="row end">
    match request.status {
      :waiting => <a class="button" href="/bakes/{request.id}" aria-label="Change {@dish}">
        "Change"
      </a>
      :placed(_) if request.change_refusal is none => <a
        class="button"
        href="/bakes/{request.id}"
        aria-label="Correct {@dish}"
      >
        "Correct"
      </a>
      :declined(_) => <AskAgain request={request}/>
      else => {}
    }
    if request.may_withdraw {
      <button aria-label="Withdraw {@dish}" on.click={await withdraw()}>"Withdraw"</button>
    }
  </div>
}

view AskAgain(request: MyRequest) {
  <button
    aria-label="Ask again for {request.bake.dish}"
    on.click={unsent_request.ask_again(request.day.id, request.bake)}
  >
    "Ask again"
  </button>
}
