// Reads saved progress a part at a time, so that damage to one part costs no other. A part is sound
// if it can be read as its own type.
import json { Json }
import ./acts { Act }
import ./layout { Stars }
import ./plan { Plan }
import ./progress { Progress }

pub type Owner = named(Act) | unknown | every_act
pub type Loss = plan(Owner) | stars(Owner) | last_act | everything

pub data Rescue { progress: Progress, losses: List<Loss> }

// A repeated name or deep nesting only spoils the part that it's in.
const forgiving = json.Options { allow_duplicates: true, keep_deeper_raw: true }

// The page has always saved all three fields, so one that's missing has been lost.
pub fn Rescue.of(text: Str) -> Rescue {
  unreadable = Rescue { progress: Progress {}, losses: [:everything] }
  document = json.parse_with(text, forgiving) catch _ { return unreadable }
  if document.root().as_object() is none { return unreadable }

  (plans, planless) = by_act<Plan>(document.at("plans"))
  (best_stars, starless) = by_act<Stars>(document.at("best_stars"))
  last_act = sound<Act>(document.at("last_act"))
  var losses = planless.map(it => Loss.plan(it)) + starless.map(it => Loss.stars(it))
  if last_act is none { losses.push(:last_act) }
  Rescue { progress: Progress { last_act: last_act else :rehearsal, plans, best_stars }, losses }
}

// Reads a list of [act, value] pairs. It gives the sound ones, and the owners of the rest.
fn by_act<T: Json + Owned>(list: json.Node) -> (Map<Act, T>, List<Owner>) {
  pairs = list.as_list() else return (Map(), [:every_act])
  var kept = Map<Act, T>(), damaged = List<Act?>()
  for pair in pairs {
    match take sound<(Act, T)>(pair) {
      some((act, value)) if not kept.has(act) => kept[act] = value
      else => damaged.push(sound<Act>(pair.item(0)))
    }
  }

  // An act is only ever saved once, so a second pair with its name was some other act's.
  var owners = List<Owner>()
  for name in damaged {
    owner = if name is some(act) and not kept.has(act) { Owner.named(act) } else { :unknown }
    if not owners.has(owner) { owners.push(owner) }
  }

  (kept, owners)
}

fn sound<T: Json + Owned>(part: json.Node) -> T? {
  part.decode<T>() catch _ { return none }
}
