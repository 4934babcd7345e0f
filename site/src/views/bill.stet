// The acts to choose from, and what the chosen one asks for.
import widgets/tabs
import ./review { StarRating }
import ../rules/acts { Act }
import ../rules/layout { Stars }
import ../state/archive
import ../state/draft
import ../state/planner
import ../state/theater

table introduction(act: Act) -> Str {
  :rehearsal   => "Drag the numbered marks to aim each musician at a cushion of their own. Start with 1, since each departure moves the later flights."
  :staircase   => "The chalk now stops short, so judge the rest by eye. The top steps will take more spin."
  :royal_boxes => "It takes a fast seat to reach the boxes. The pole speeds up as it empties, so try leaving late."
  :organ_pipes => "Three tall pipes need a lot of spin, and that leaves Olga little to spare for balance."
  :finale      => "There's only half the chalk, and the poster promises a flying tuba."
  :own         => "Drag the cushions where you like, win three stars there, and challenge a friend."
  :guest       => "A friend set out these cushions, and won three stars here. Can you?"
}

pub view ActTabs() {
  <tabs.Tabs
    id="acts"
    aria-label="Acts"
    items={planner.bill}
    selected={planner.act}
    on.select={theater.go_to(value)}
  >
    view label(act) {
      <span>{act.title}</span>
      <StarRating stars={best_stars(act)}/>
    }
  </tabs.Tabs>
}

// The open act's stars follow a cushion that's being dragged.
fn best_stars(act: Act) -> Stars {
  if act == planner.act {
    archive.saved.stars_in(act, draft.layout)
  } else {
    archive.saved.stars(act)
  }
}

pub view Briefing() {
  <section class="panel briefing">
    <p>{introduction(planner.act)}</p>
    <p class="solo">
      "★ "
      <b style.color={draft.layout.soloist.color}>{draft.layout.soloist.nickname}</b>
      " wants the gold cushion."
    </p>
  </section>
}
