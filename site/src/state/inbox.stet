// Deals with a friend's link, whether the page opens at it or it's pasted in later.
import browser
import router
import widgets/dialog
import ./archive
import ./history
import ./planner
import ./theater
import ../rules/link { Fault }
import ../rules/win { Win }

// Why the latest link was rejected, until that's dismissed.
pub var fault: Fault? = none

task watch_address {
  restart on router.fragment()

  fragment = router.fragment()
  if not fragment.starts_with(link.prefix) { return }
  await open(fragment)

  // Once it has left the address, a reload can't open it again.
  if router.fragment() == fragment {
    router.replace(Href.on_this_site(window.location.pathname + window.location.search) else "/")
  }
}

fn open(fragment: Str) {
  @fault = none
  won = link.win_in(fragment) catch found {
    @fault = found
    return
  }

  // Another window may have opened a link that this one has yet to hear of.
  archive.read_again()
  present = archive.saved.invitation?.layout
  if present == won.layout {
    theater.go_to(:guest)
  } else if present is none or await may_replace() {
    accept(won)
  }
}

fn accept(won: Win) {
  theater.clear_stage()
  archive.change(it => it.invite(won))
  history.forget_stale(archive.saved)
  planner.open(:guest)
}

fn may_replace() -> Bool {
  await dialog.confirm(
    "Replace Guest Act?",
    detail: "This link has another layout. Guest Act's plan and Undo will be reset. Each layout keeps its stars.",
    accept: "Replace it",
    decline: "Keep it",
    is_destructive: true,
  )
}

pub fn dismiss() { @fault = none }
