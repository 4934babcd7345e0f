import ./acts { opening_plan }
import ./layout { Spot }
import ./rescue { Rescue }
import ./samples { moved, second_wide_plan, wide_layout, wide_plan }

type Variant = Int where 0 <= it < 6
type Attempt = Int where 0 <= it < 3
type Step = rearrange(Variant) | open_link(Variant) | perform(is_guest: Bool, Variant, Attempt)

// The wide layout, the same with less chalk, and one whose soloist doesn't get the gold cushion.
// Then A goes 0.3 m right three times, and the last of those is too far for Pip.
fn variants() -> List<Layout> {
  var layouts = List.filled(3, wide_layout())
  layouts[1].chalk = 50
  layouts[2].soloist = :tuba
  layouts + [-95, -92, -89].map(x => moved(wide_layout(), 0, Spot(x, 24)))
}

const touch_ups = [(0, 1), (0, 3), (3, 4), (4, 5)]

fn attempts() -> List<Plan> { [opening_plan, wide_plan(), second_wide_plan()] }

table worth(variant: Variant, attempt: Attempt) -> Int {
  5 | 0 => 0
  _ | 0 => 1
  5 | _ => 1
  2 | _ => 2
  _ | _ => 3
}

data Night { act: Act, variant: Variant, attempt: Attempt }

fn latest_win(nights: [Night], variant: Variant) -> Attempt? {
  wins = nights.filter(it => it.act == :own and worth(it.variant, it.attempt) == 3)
  wins.last_where(it => it.variant == variant)?.attempt
}

// In the model, a touch-up that carries a win counts as a night on which it was performed.
fn carried(nights: [Night], from: Variant, to: Variant) -> Night? {
  if not touch_ups.has((min(from, to), max(from, to))) { return none }
  attempt = try latest_win(nights, from)
  if latest_win(nights, to) is not none or worth(to, attempt) < 3 { return none }
  Night { act: :own, variant: to, attempt }
}

fn compare_with_model(steps: [Step]) {
  var saved = Progress {}, nights = List<Night>(), present: Variant? = none
  for step in steps {
    match step {
      :rearrange(variant) => {
        before = saved.setup(:own)
        saved.revise(:own, before, Setup { ..before, layout: variants()[variant] })
        saved.touch_up(before.layout, variants()[variant])
        if present is some(from) and carried(nights, from, variant) is some(night) {
          nights.push(night)
        }

        present = variant
      }
      :open_link(variant) => saved.invite(Win.of(variants()[variant], wide_plan()) else continue)
      :perform(is_guest, variant, attempt) => {
        act = if is_guest { Act.guest } else { Act.own }
        saved.award(act, variants()[variant], attempts()[attempt])
        nights.push(Night { act, variant, attempt })
      }
    }

    expect Rescue.of(json.encode(saved)) == Rescue { progress: saved, losses: [] }
    for variant, layout in variants() {
      here = nights.filter(it => it.variant == variant)
      for act in Act.all {
        best = here.filter(it => it.act == act).map(it => worth(variant, it.attempt)).max()
        expect saved.stars_in(act, layout) == (best else 0)
      }

      expect saved.known_win(:own, layout)?.plan
        == latest_win(nights, variant).map(it => attempts()[it])
    }
  }
}

test "through any edits, links and reloads, stars and advice follow from shows and touch-ups" (
  steps: [Step; 10],
) {
  compare_with_model(steps)
}

// Few generated steps go from a won layout to its neighbor, so this tries every pair.
test "so they do for an edit between any two layouts, whatever each has earned" {
  (from, to) = (each(0..6), each(0..6))
  compare_with_model([
    :perform(false, from, each(0, 1)),
    :perform(false, to, each(0, 2)),
    :rearrange(from),
    :rearrange(to),
  ])
}
