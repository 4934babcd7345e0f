// Reads a save, and says what's to be done with it.
//
// The page has written three forms of save. Each has the fields of the one before, and all of them
// open whole.
//
// 1. A *five-act* save has `last_act`, `plans` and `best_stars`.
// 2. A *seven-act* save adds `own_and_guest_fields`.
// 3. A *dated* save adds `changed_at`. It's the one that the page writes today.
//
// A save of any form may be damaged. It's read a part at a time, so that damage to one part costs
// no other. A part is sound if it can be read as its own type, and any winning plan in it wins.
import json { Json }
import ./acts { Act, fixed_acts }
import ./layout { Layout, Stars }
import ./plan { Plan }
import ./progress { Dates, Progress, Setup }
import ./scorebook { Best, Scorebook }
import ./win { stars_earned }

// What a window does when a save arrives, which state/archive.stet carries out.
pub type Response = merge | take_as_it_stands | report_damage

table response_to(is_damaged: Bool, is_dated: Bool) -> Response {
  // Its sound parts are taken as they stand, the player is told of the rest, and its text is kept.
  true  | _     => :report_damage
  // Whatever it lacks of this window's work was saved over by mistake, and is put back.
  false | true  => :merge
  // Without dates, there's no telling which change is the later.
  false | false => :take_as_it_stands
}

// Dates that are missing or damaged cost no work, so they aren't a loss. The save is just undated.
pub data Rescue { progress: Progress, losses: List<Loss>, is_dated: Bool = true }

pub fn Rescue.response(self) -> Response { response_to(not @losses.is_empty(), @is_dated) }

pub type Owner = named(Act) | unknown | every_act

pub type Loss =
  | plan(Owner)
  | stars(Owner)
  | layout_stars(Act, layouts: Int)
  | own_layout
  | guest_act
  | last_act
  | everything

// A repeated name or deep nesting only spoils the part that it's in.
const forgiving = json.Options { allow_duplicates: true, keep_deeper_raw: true }

const own_and_guest_fields = ["own_layout", "own_stars", "invitation", "guest_stars"]

// The page saves every field that it knows of, so one that's missing has been lost.
pub fn Rescue.of(text: Str) -> Rescue {
  unreadable = Rescue { progress: Progress {}, losses: [:everything] }
  document = json.parse_with(text, forgiving) catch _ { return unreadable }
  if document.root().as_object() is none { return unreadable }

  (plans, planless) = by_act<Plan>(document.at("plans"), Act.all)
  (best_stars, starless) = by_act<Stars>(document.at("best_stars"), fixed_acts)
  last_act = sound<Act>(document.at("last_act"))
  var rescued = Rescue {
    progress: Progress { last_act: last_act else :rehearsal, plans, best_stars },
    losses: planless.map(it => Loss.plan(it)) + starless.map(it => Loss.stars(it)),
  }

  if not rescued.is_five_act(document.root()) { rescued.read_own_and_guest(document.root()) }
  if last_act is none { rescued.losses.push(:last_act) }
  match take sound<Dates>(document.at("changed_at")) {
    some(dates) => rescued.progress.changed_at = dates
    none => rescued.is_dated = false
  }

  rescued
}

// Any trace of Own Act or Guest Act means that their fields should all be there. Dates are no such
// trace, and are read apart from the rest.
fn Rescue.is_five_act(self, save: json.Node) -> Bool {
  own_and_guest_fields.all(name => save.get(name) is none)
    and @progress.plans.all((act, _) => act.is_fixed)
    and @progress.last_act.is_fixed
}

fn Rescue.read_own_and_guest(edit self, save: json.Node) {
  match sound<Layout>(save.at("own_layout")) {
    some(own) => @progress.own_layout = own
    none => @losses.push(:own_layout)
  }

  @progress.own_stars = by_layout(save.at("own_stars"), :own, edit @losses)
  @read_invitation(save)
  @progress.guest_stars = by_layout(save.at("guest_stars"), :guest, edit @losses)
}

// A save has no invitation until a link is opened, and from then on it has Guest Act's plan too.
fn Rescue.read_invitation(edit self, save: json.Node) {
  if sound<Setup>(save.at("invitation")) is some(sent)
      and stars_earned(sent.layout, sent.plan) == 3 {
    @progress.invitation = sent
  } else if save.get("invitation") is not none
      or @progress.plans.has(:guest)
      or @progress.last_act == :guest {
    @progress.plans.retain((act, _) => act != :guest)
    if @progress.last_act == :guest { @progress.last_act = :rehearsal }
    @losses.retain(loss => loss != :plan(:named(:guest)))
    @losses.push(:guest_act)
  }
}

// Reads an act's scorebook, whose results are [layout, best] pairs, and notes what's lost of it.
fn by_layout(saved: json.Node, act: Act, edit losses: List<Loss>) -> Scorebook {
  var book = Scorebook(), damaged = 0
  pairs = saved.at("bests").as_list() else {
    losses.push(:stars(:named(act)))
    return book
  }

  for pair in pairs {
    is_kept = sound<(Layout, Best)>(pair) is some((layout, best)) and book.restore(layout, best)
    if not is_kept { damaged += 1 }
  }

  if damaged > 0 { losses.push(:layout_stars(act, damaged)) }
  book
}

// Reads a list of [act, value] pairs, which should all be for these acts. It gives the sound ones,
// and the owners of the rest.
fn by_act<T: Json + Owned>(list: json.Node, expected: [Act]) -> (Map<Act, T>, List<Owner>) {
  pairs = list.as_list() else return (Map(), [:every_act])
  var kept = Map<Act, T>(), damaged = List<Act?>()
  for pair in pairs {
    match take sound<(Act, T)>(pair) {
      some((act, value)) if expected.has(act) and not kept.has(act) => kept[act] = value
      else => damaged.push(sound<Act>(pair.item(0)))
    }
  }

  // An act is only ever saved once, so a second pair with its name was some other act's.
  var owners = List<Owner>()
  for name in damaged {
    owner = if name is some(act) and expected.has(act) and not kept.has(act) {
      Owner.named(act)
    } else {
      :unknown
    }

    if not owners.has(owner) { owners.push(owner) }
  }

  (kept, owners)
}

fn sound<T: Json + Owned>(part: json.Node) -> T? {
  part.decode<T>() catch _ { return none }
}
