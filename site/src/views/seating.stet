// The controls under the stage, for who sits where and how fast the pole starts.
import extra/sortable { Sortable }
import ./portrait { Portrait }
import ./slider { Slider }
import ../rules/balance
import ../rules/plan { fastest_spin, slowest_spin }
import ../state/planner

pub view Seats() {
  <section class="panel seats">
    <h2>"Seats " <small>"Drag to rearrange. Outer seats fly farther."</small></h2>
    <Sortable
      items={planner.current.seating.musicians}
      id={musician => musician}
      name={musician => "{musician.nickname}'s seat"}
      label="Seats, from left to right"
      flow={:across}
      on.move={planner.move_seat(value.from.index, value.to.index)}
    >
      view row(musician) {
        <div class="seat">
          <Portrait musician={musician}/>
          <b style.color={musician.color}>{musician.nickname}</b>
          <small>"{musician.kilograms} kg"</small>
        </div>
      }
    </Sortable>
  </section>
}

pub view StartingSpin() {
  <section class="panel spin">
    <h2>"Spin " <output>"{planner.current.spin} rpm"</output></h2>
    <Slider
      aria-label="Starting spin"
      min={slowest_spin}
      max={fastest_spin}
      setting={planner.current.spin}
      on.slide={planner.try_spin(value)}
    />
    <p>
      "At this speed, Olga can hold a lean of "
      <b>"{balance.limit(planner.current.spin)} kg·m"</b> "."
    </p>
  </section>
}
