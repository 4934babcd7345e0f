import icons { Icon }
import widgets/dialog
import widgets/shortcuts
import widgets/tabs
import ./sound/speaker
import ./state/commands
import ./state/draft
import ./state/planner
import ./state/theater
import ./views/bill { ActTabs, Briefing }
import ./views/help { Help }
import ./views/notices { Notices }
import ./views/releases { Releases }
import ./views/review { RollCall, Verdict }
import ./views/seating { Seats, StartingSpin }
import ./views/stage { Stage }
import ./views/workshop { Workshop }

view Page() {
  var keys = shortcuts.Listener()

  <div
    class="circus dark"
    on.keydown={if @keys.press(event, commands.available) is some(id) { commands.run(id) }}
  >
    <header>
      <h1>"The Strongwoman's Band"</h1>
      <ActTabs/>
      <div class="extras"><MuteButton/><Help/></div>
    </header>
    <main>
      <Notices/>
      <tabs.Panel id="acts" class="act">
        <Stage/>
        if theater.showing is some(show) {
          <div class="under"><Verdict show={show}/></div>
          <aside><RollCall show={show}/></aside>
        } else {
          <div class="under">
            if planner.act == :own { <Workshop/> }
            <Seats/>
            <StartingSpin/>
          </div>
          <aside><Briefing/><Releases/></aside>
        }
        <MainButton/>
      </tabs.Panel>
    </main>
    <dialog.ConfirmDialog/>
  </div>
}

view MuteButton() {
  <button
    class="ghost icon"
    aria-label="Mute"
    aria-pressed={speaker.is_muted}
    on.click={speaker.toggle()}
  >
    <Icon name={if speaker.is_muted { icons.volume_x } else { icons.volume_2 }}/>
  </button>
}

// One button does both jobs, so that it keeps the focus from one try to the next.
view MainButton() {
  fn press(event: PointerEvent) {
    // The second half of a double click would undo the first.
    if event.click_count > 1 { return }
    if theater.is_on { theater.leave() } else { theater.start() }
  }

  <button
    class="primary main-button"
    disabled={not theater.is_on and draft.refusal is not none}
    on.click={press(event)}
  >
    if theater.is_on {
      <Icon name={icons.pencil}/>
      "Back to the plan"
    } else {
      <Icon name={icons.play}/>
      "Start the act"
    }
  </button>
}
