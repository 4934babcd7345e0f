// The panel beside the stage, for who lets go when, and what that does to Olga's balance.
import icons { Icon }
import extra/sortable { Sortable }
import ./slider { Slider }
import ../rules/balance
import ../rules/band { Musician }
import ../rules/layout { Layout }
import ../rules/plan { Angle }
import ../rules/words
import ../state/draft
import ../state/edits
import ../state/planner

pub view Releases() {
  <section class="panel releases">
    <h2>"Releases " <small>"Who lets go next, and where"</small></h2>
    <div class="lift"><span>"Lean with everyone aboard"</span><Lean gone={0}/></div>
    <Sortable
      items={draft.plan.order.musicians}
      id={musician => musician}
      name={musician => "{musician.nickname}'s turn"}
      label="Releases, from first to last"
      by_handle_only
      on.move={edits.move_turn(value.from.index, value.to.index)}
    >
      view row(musician) { <Release musician={musician}/> }
    </Sortable>
    <Tools key={planner.act}/>
  </section>
}

// Olga's message has a place of its own by her button, so it's seen without covering anything.
view Tools() {
  var asked_about: Layout? = none
  live is_stumped = planner.known_win is none

  fn ask_olga() {
    edits.take_advice()
    @asked_about = planner.settled.layout
    await next_draw()
    Window.scroll_into_view("tools")
  }

  <div id="tools">
    <div role="status">
      if @is_stumped {
        <p id="no-advice" class="reason">"Olga has no advice until this layout has three stars."</p>
      } else if @asked_about == planner.settled.layout and planner.follows_advice {
        <p class="advice">
          "Olga has set the seats, the order and the spin. The aiming is up to you."
        </p>
      }
    </div>
    <div class="tools">
      <button disabled={not edits.can_undo} on.click={edits.undo()}>
        <Icon name={icons.undo_2}/>"Undo"
      </button>
      <button disabled={not edits.can_redo} on.click={edits.redo()}>
        <Icon name={icons.redo_2}/>"Redo"
      </button>
      <button
        disabled={@is_stumped}
        aria-describedby={if @is_stumped { "no-advice" }}
        on.click={await ask_olga()}
      >
        <Icon name={icons.lightbulb}/>"Ask Olga"
      </button>
    </div>
  </div>
}

view Release(musician: Musician) {
  live number = draft.plan.order.slot_of(musician) + 1
  live angle = draft.plan.mark(musician)

  fn aim(mark: Angle) {
    planner.choose(musician)
    draft.adjust(:mark(musician, mark))
  }

  <div class="release" style.color={musician.color}>
    <div class="who">
      <span class="turn" style.background-color={musician.color}>"{@number}"</span>
      <b>{musician.nickname}</b>
      <span class="angle">"{@angle}°"</span>
    </div>
    <Slider
      aria-label="{musician.nickname}'s release angle"
      min="0"
      max="359"
      setting={@angle}
      on.focus={planner.choose(musician)}
      on.slide={aim(value)}
    />
    <Lean gone={@number}/>
  </div>
}

// The bar grows from the middle toward the heavier end, and reaches the edge at Olga's limit.
view Lean(gone: Int) {
  live lean = balance.lean(draft.plan, gone)
  live limit = balance.limit(draft.plan.spin)
  live width = min(50, 50 * @lean.abs() / @limit)

  <div class="lean" class.over={@lean.abs() > @limit}>
    <div class="gauge">
      <div
        style.width="{@width}%"
        style.margin-left="{if @lean < 0 { 50 - @width } else { 50 }}%"
      ></div>
    </div>
    <small>{words.lean(@lean)}</small>
  </div>
}
