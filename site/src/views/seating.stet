// The controls under the stage, for who sits where and how fast the pole starts.
import extra/sortable { Sortable }
import ./portrait { Portrait }
import ./slider { Slider }
import ../rules/balance
import ../rules/plan { fastest_spin, slowest_spin }
import ../state/draft
import ../state/edits

pub view Seats() {
  <section class="panel seats">
    <h2>"Seats " <small>"Drag to rearrange. Outer seats fly farther."</small></h2>
    <Sortable
      items={draft.plan.seating.musicians}
      id={musician => musician}
      name={musician => "{musician.nickname}'s seat"}
      label="Seats, from left to right"
      flow={:across}
      on.move={edits.move_seat(value.from.index, value.to.index)}
    >
      view row(musician) {
        <div class="seat">
          <Portrait musician={musician}/>
          <b style.color={musician.color}>{musician.nickname}</b>
          <small>"{musician.kilograms} kg"</small>
        </div>
      }
    </Sortable>
  </section>
}

pub view StartingSpin() {
  <section class="panel spin">
    <h2>"Spin " <output>"{draft.plan.spin} rpm"</output></h2>
    <Slider
      aria-label="Starting spin"
      min={slowest_spin}
      max={fastest_spin}
      setting={draft.plan.spin}
      on.slide={draft.adjust(:spin(value))}
    />
    <p>
      "At this speed, Olga can hold a lean of "
      <b>"{balance.limit(draft.plan.spin)} kg·m"</b> "."
    </p>
  </section>
}
