// Where the baker says how hot the oven really is.
import calls
import widgets/dialog
import ../../share/oven { MeasuredHeat, Reading }
import ../../src/days { Day }
import ../../src/readings
import ./wording

// `children` goes at the end of its row.
pub view Thermometer(day: Day, children: view()) {
  fn give(heat: MeasuredHeat) { await Server.readings.give(day.id, heat) }

  <div class="thermometer">
    // A reading is for the present minute, so one that was never sent mustn't come back later.
    <form
      data-never-store=""
      on.submit={
        await give(form)
        form.reset()
      }
    >
      <label>
        "Thermometer, in °C"
        <input name="heat" inputmode="numeric" autocomplete="off" required/>
      </label>
      <button>"Save reading"</button>
    </form>
    if day.oven.readings.last() is some(latest) { <LatestReading day={day} latest={latest}/> }
    children()
  </div>
}

view LatestReading(day: Day, latest: Reading) {
  live decision = calls.deciding_on(latest)
  live words = wording.reading(day.opening, latest)

  fn take_back() {
    detail = "The curve will go by what came before it. Nobody's slot will change."
    if await dialog.confirm("Take back {@words}?", detail: detail, accept: "Take it back") {
      await Server.readings.take_back(day.id, @decision.seen)
    }
  }

  <div class="latest">
    <p role="status">"Latest: " <strong>{@words}</strong></p>
    <button on.click={await take_back()}>"Take back…"</button>
  </div>
}
