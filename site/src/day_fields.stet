// The fields that describe an oven day, for adding one and for changing it.
import editing { Draft }
import ../../share/oven { Oven, Reading }
import ../../src/days { Setup }
import ./layout { Field }

pub view DayFields(edit setup: Draft<Setup>, readings: List<Reading> = []) {
  <div class="day-fields">
    <Field label="Your loaves are out at" type="time" value={edit @setup.opens} required/>
    <Field
      label="Heat then, in °C"
      inputmode="numeric"
      value={edit @setup.oven.start_heat}
      required
    />
    <Field label="Hours to lend it" inputmode="numeric" value={edit @setup.oven.hours} required/>
  </div>
  if @setup.oven.value() is some(firing) {
    oven = Oven { start_heat: firing.start_heat, hours: firing.hours, readings }
    <p class="muted" role="status">
      "By closing it should be down to {oven.heat_at(oven.closing())} °C."
    </p>
  }
  <label>
    "A note for everyone"
    <textarea value={edit @setup.note} placeholder="Come by the side gate."></textarea>
  </label>
}
