// The fields that describe a bake, for asking and for changing or correcting a request.
import editing { Draft }
import icons { Icon }
import widgets/range_slider { Range }
import ../../share/bake { Bake }
import ../../share/oven { hearth_tins }
import ../../share/plan { Heat, Needs }
import ./layout { Field, Labeled }

// Starting points, from the hottest to the coolest.
table Usual | label: Str  | coolest: Int | hottest: Int | minutes: Int | rise: Int {
  pizza     | "Pizza"     | 230          | 300          | 10           | 60
  bread     | "Bread"     | 200          | 250          | 45           | 120
  buns      | "Buns"      | 180          | 220          | 20           | 60
  pie       | "Pie"       | 165          | 200          | 50           | 0
  cake      | "Cake"      | 150          | 180          | 45           | 0
  stew      | "Stew"      | 100          | 165          | 150          | 0
  meringues | "Meringues" | 90           | 120          | 90           | 0
}

view UsualIcon(usual: Usual) {
  match usual {
    :pizza => <Icon name={icons.pizza}/>
    :bread => <Icon name={icons.wheat}/>
    :buns => <Icon name={icons.croissant}/>
    :pie => <Icon name={icons.cherry}/>
    :cake => <Icon name={icons.cake_slice}/>
    :stew => <Icon name={icons.cooking_pot}/>
    :meringues => <Icon name={icons.cloud}/>
  }
}

// What a new request's form begins with.
pub fn first_suggestion() -> Bake {
  bread = Usual.bread
  heat = Heat { coolest: bread.coolest, hottest: bread.hottest }
  needs = Needs { tins: 2, heat, bake_minutes: bread.minutes, rise_minutes: bread.rise }
  Bake { dish: bread.label, needs, note: "" }
}

// A name that the neighbor has typed is left alone.
fn start_from(edit bake: Draft<Bake>, usual: Usual) {
  if bake.dish.text().is_blank() or Usual.all.any(it => it.label == bake.dish.text()) {
    bake.dish.set(usual.label)
  }

  bake.needs.heat.set(Heat { coolest: usual.coolest, hottest: usual.hottest })
  bake.needs.bake_minutes.set(usual.minutes)
  bake.needs.rise_minutes.set(usual.rise)
}

// `placed` is what the bake has a slot for. Its heat and times are then fixed, and have no fields.
pub view BakeFields(edit bake: Draft<Bake>, placed: Needs? = none) {
  if placed is none { <UsualBakes bake={edit @bake}/> }
  <div class="pair">
    <Field label="What are you bringing?" value={edit @bake.dish} required autocomplete="off"/>
    <TinsField bake={edit @bake} most={placed?.tins else hearth_tins}/>
  </div>
  if placed is none { <HeatAndTimes bake={edit @bake}/> }
  <Labeled label="Anything the baker should know?">
    <textarea value={edit @bake.note} placeholder="I can't come before three."></textarea>
  </Labeled>
}

view UsualBakes(edit bake: Draft<Bake>) {
  live heat = @bake.needs.heat.value()

  <div class="usuals" role="group" aria-label="Start from a usual bake">
    for usual in Usual.all {
      <button
        type="button"
        class="tile"
        aria-pressed={@heat?.coolest == usual.coolest and @heat?.hottest == usual.hottest}
        on.click={start_from(edit @bake, usual)}
      >
        <UsualIcon usual={usual}/>
        {usual.label}
      </button>
    }
  </div>
}

view HeatAndTimes(edit bake: Draft<Bake>) {
  if @bake.needs.heat.value() is some(range) {
    <HeatField heat={range} on.pick={@bake.needs.heat.set(value)}/>
  }
  <div class="pair">
    <Field
      label="Minutes to bake"
      inputmode="numeric"
      value={edit @bake.needs.bake_minutes}
      required
    />
    <Field
      label="Minutes to rise"
      inputmode="numeric"
      value={edit @bake.needs.rise_minutes}
      required
    />
  </div>
}

view TinsField(edit bake: Draft<Bake>, most: Int) {
  live tins = @bake.needs.tins.value() else 1

  <div class="stepper">
    <Field label="How many tins?" inputmode="numeric" value={edit @bake.needs.tins} required/>
    <button
      type="button"
      aria-label="One tin fewer"
      disabled={@tins == 1}
      on.click={@bake.needs.tins.set(max(1, @tins - 1))}
    >
      <Icon name={icons.minus}/>
    </button>
    <button
      type="button"
      aria-label="One tin more"
      disabled={@tins >= most}
      on.click={@bake.needs.tins.set(min(hearth_tins, @tins + 1))}
    >
      <Icon name={icons.plus}/>
    </button>
  </div>
}

view HeatField(heat: Heat, on.pick: Heat) {
  var range = Range { low: heat.coolest, high: heat.hottest }

  task follow_form {
    restart on heat

    @range = Range { low: heat.coolest, high: heat.hottest }
  }

  <div class="heat-field">
    <p>"The heat it tolerates" <output>"{heat.coolest} to {heat.hottest} °C"</output></p>
    <range_slider.Slider
      aria-label="The heat it tolerates"
      low_label="Coolest"
      high_label="Hottest"
      min={50}
      max={350}
      step={5}
      value={edit @range}
      on.input={on.pick(Heat { coolest: @range.low, hottest: @range.high })}
    />
  </div>
}
