// The panel under Own Act's stage, for changing its layout and sharing it.
import browser
import icons { Icon }
import widgets/shortcuts
import ./share { Share }
import ../rules/band { Musician, Slot, band_size }
import ../rules/layout { Spot, cushion_letter }
import ../rules/meters
import ../state/commands
import ../state/draft
import ../state/edits
import ../state/misplaced

pub view Workshop() {
  <section class="panel workshop">
    <header><h2>"Layout"</h2><Share/></header>
    <Placing/>
    <Choices/>
  </section>
}

// A place is tried as a whole, since a cushion may not be able to get there one way at a time.
view Placing() {
  var cushion: Slot = 0
  var across = ""
  var up = ""
  live spot = draft.layout.spots[@cushion]

  task follow_pointer {
    restart on draft.drag

    if draft.drag is some(:cushion(dragged, _, _)) { @cushion = dragged }
  }

  task follow_cushion {
    restart on @spot

    show_place()
  }

  fn show_place() {
    @across = meters.for_field(@spot.x)
    @up = meters.for_field(@spot.y)
  }

  fn typed_place() -> (Int?, Int?) {
    (meters.read(@across, writes_comma), meters.read(@up, writes_comma))
  }

  fn place() {
    match typed_place() {
      (none, _) => misplaced.report_unreadable(@cushion, "Meters right")
      (_, none) => misplaced.report_unreadable(@cushion, "Meters up")
      (some(x), some(y)) => {
        edits.place_cushion(@cushion, Spot(x, y))
        show_place()
      }
    }
  }

  // A field would keep these keys for its own text, even once that has been placed.
  fn pass_on_undo(event: KeyEvent) {
    is_placed = typed_place() == (some(@spot.x), some(@spot.y))
    if not is_placed or not event.in_text_field { return }
    command = commands.all.first_where(it => shortcuts.keys_of(event) == it.keys) else return
    if command.id is not :undo | :redo { return }
    event.prevent_default()
    commands.run(command.id)
  }

  <form class="fields" on.submit={place()} on.keydown={pass_on_undo(event)}>
    <label><span>"Cushion"</span> <select value={edit @cushion}><Letters/></select></label>
    <MetersField label="Meters right" text={edit @across}/>
    <MetersField label="Meters up" text={edit @up}/>
    <button>"Place"</button>
  </form>
}

// It's a text field, since a number field silently drops any character that it doesn't know.
view MetersField(label: Str, edit text: Text) {
  fn nudge(step: Int) { @text = meters.nudged(@text, step, writes_comma) else return }

  fn nudge_by_key(event: KeyEvent, step: Int) {
    event.prevent_default()
    nudge(step)
  }

  <label class="meters">
    <span>{label}</span>
    <input
      role="spinbutton"
      aria-valuetext={@text}
      autocomplete="off"
      spellcheck="false"
      value={edit @text}
      on.keydown.up={nudge_by_key(event, 1)}
      on.keydown.down={nudge_by_key(event, -1)}
    />
    <span class="nudges" aria-hidden="true">
      <span on.pointerdown={nudge(1)}><Icon name={icons.chevron_up}/></span>
      <span on.pointerdown={nudge(-1)}><Icon name={icons.chevron_down}/></span>
    </span>
  </label>
}

// Whether the browser's language has a decimal comma.
fn writes_comma() -> Bool { NumberFormat(navigator.language).format(0.5).has(',') }

view Choices() {
  <div class="fields">
    <label>
      <span>"Soloist"</span>
      <select value={draft.layout.soloist} on.change={edits.set_soloist(value)}>
        for musician in Musician.all {
          <option value={musician.name}>{musician.nickname}</option>
        }
      </select>
    </label>
    <label>
      <span>"Gold cushion"</span>
      <select value={draft.layout.gold_cushion} on.change={edits.set_gold_cushion(value)}>
        <Letters/>
      </select>
    </label>
    <label>
      <span>"Chalk"</span>
      <select value={draft.layout.chalk} on.change={edits.set_chalk(value)}>
        for percent in [50, 60, 70, 80, 90, 100] { <option value="{percent}">"{percent}%"</option> }
      </select>
    </label>
  </div>
}

view Letters() {
  for cushion in 0..band_size {
    <option value="{cushion}">{cushion_letter(cushion)}</option>
  }
}
