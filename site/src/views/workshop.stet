// The panel under Own Act's stage, for changing its layout and sharing it.
import widgets/shortcuts
import ./share { Share }
import ../rules/band { Musician, Slot, band_size }
import ../rules/layout { Meters, Spot, cushion_letter }
import ../state/commands
import ../state/planner

pub view Workshop() {
  <section class="panel workshop">
    <header><h2>"Layout"</h2><Share/></header>
    <Placing/>
    <Choices/>
  </section>
}

// A place is tried as a whole, since a cushion may not be able to get there one way at a time.
view Placing() {
  var cushion: Slot = 0
  var across: Meters? = none
  var up: Meters? = none
  live spot = planner.layout.spots[@cushion]

  task follow_pointer {
    restart on planner.held

    if planner.held is some(:cushion(haul)) { @cushion = haul.cushion }
  }

  task follow_cushion {
    restart on @spot

    show_place()
  }

  fn show_place() {
    @across = Meters.units(@spot.x)
    @up = Meters.units(@spot.y)
  }

  fn place() {
    (some(x), some(y)) = (@across, @up) else return
    planner.place_cushion(@cushion, Spot(x.units, y.units))
    show_place()
  }

  // A field would keep these keys for its own text, even once that has been placed.
  fn pass_on_undo(event: KeyEvent) {
    if @across?.units != @spot.x or @up?.units != @spot.y or not event.in_text_field { return }
    command = commands.all.first_where(it => shortcuts.keys_of(event) == it.keys) else return
    if command.id is not :undo | :redo { return }
    event.prevent_default()
    commands.run(command.id)
  }

  <form class="fields" on.submit={place()} on.keydown={pass_on_undo(event)}>
    <label><span>"Cushion"</span> <select value={edit @cushion}><Letters/></select></label>
    <label>
      <span>"Meters right"</span> <input type="number" step="0.1" required value={edit @across}/>
    </label>
    <label>
      <span>"Meters up"</span> <input type="number" step="0.1" required value={edit @up}/>
    </label>
    <button>"Place"</button>
  </form>
}

view Choices() {
  <div class="fields">
    <label>
      <span>"Soloist"</span>
      <select value={planner.layout.soloist} on.change={planner.set_soloist(value)}>
        for musician in Musician.all {
          <option value={musician.name}>{musician.nickname}</option>
        }
      </select>
    </label>
    <label>
      <span>"Gold cushion"</span>
      <select value={planner.layout.gold_cushion} on.change={planner.set_gold_cushion(value)}>
        <Letters/>
      </select>
    </label>
    <label>
      <span>"Chalk"</span>
      <select value={planner.layout.chalk} on.change={planner.set_chalk(value)}>
        for percent in [50, 60, 70, 80, 90, 100] { <option value="{percent}">"{percent}%"</option> }
      </select>
    </label>
  </div>
}

view Letters() {
  for cushion in 0..band_size {
    <option value="{cushion}">{cushion_letter(cushion)}</option>
  }
}
