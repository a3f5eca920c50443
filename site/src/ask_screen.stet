// The baker's form, which anyone can open.
import ../../share/oven { hearth_tins }
import ../../src/days
import ./day_picker { DayPicker }
import ./heat_chart { HeatChart }
import ./layout { Shell }
import ./oven_drawing { OvenDrawing }

// The day is kept in the address, so that it lasts through signing in.
view AskScreen(edit day: Text = "") at "/" in Shell {
  live open_days = await Server.days.upcoming()
  live chosen = @open_days.first_where(it => it.id == @day) else @open_days.first()

  <div class="hero">
    <hgroup>
      <h1>"There's room in the oven"</h1>
      <p>
        "Once the baker's loaves are out, the heat that's left is yours. Say what you're bringing, and she'll find it a place as the oven cools. The hearth takes {hearth_tins} tins at a time."
      </p>
    </hgroup>
    <OvenDrawing/>
  </div>
  if @chosen is some(chosen) {
    <DayPicker open_days={@open_days} chosen={chosen} on.pick={@day = value}/>
    <HeatChart day={chosen} heat={none} lit={[]}></HeatChart>
  } else {
    <p class="empty">"The baker hasn't set her next oven day yet. Look in again soon."</p>
  }
}
