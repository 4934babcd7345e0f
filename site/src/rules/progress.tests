import ./acts { opening_plan }
import ./rescue { Rescue }
import ./samples { wide_layout, wide_plan }

type Variant = Int where 0 <= it < 3
type Attempt = Int where 0 <= it < 3
type Step = rearrange(Variant) | open_link(Variant) | perform(is_guest: Bool, Variant, Attempt)

// The wide layout, the same with less chalk, and one whose soloist doesn't get the gold cushion.
fn variants() -> List<Layout> {
  var layouts = List.filled(3, wide_layout())
  layouts[1].chalk = 50
  layouts[2].soloist = :tuba
  layouts
}

fn attempts() -> List<Plan> {
  [opening_plan, wide_plan(), Plan { ..wide_plan(), marks: [135, 225, 120, 67, 235, 344] }]
}

table worth(variant: Variant, attempt: Attempt) -> Int {
  _ | 0 => 1
  2 | _ => 2
  _ | _ => 3
}

data Night { act: Act, variant: Variant, attempt: Attempt }

test "through any edits, links and reloads, stars and advice follow from the shows alone" (
  steps: [Step; 10],
) {
  var saved = Progress {}, nights = List<Night>()
  for step in steps {
    match step {
      :rearrange(variant) => {
        before = saved.setup(:own)
        saved.revise(:own, before, Setup { ..before, layout: variants()[variant] })
      }
      :open_link(variant) => saved.invite(Win.of(variants()[variant], wide_plan()) else continue)
      :perform(is_guest, variant, attempt) => {
        act = if is_guest { Act.guest } else { Act.own }
        saved.award(act, variants()[variant], attempts()[attempt])
        nights.push(Night { act, variant, attempt })
      }
    }

    expect Rescue.of(json.encode(saved)) == Rescue { progress: saved, losses: [] }
    for variant, layout in variants() {
      here = nights.filter(it => it.variant == variant)
      for act in Act.all {
        best = here.filter(it => it.act == act).map(it => worth(variant, it.attempt)).max()
        expect saved.stars_in(act, layout) == (best else 0)
      }

      latest = here.last_where(it => it.act == :own and worth(variant, it.attempt) == 3)
      expect saved.known_win(:own, layout)?.plan == latest.map(it => attempts()[it.attempt])
    }
  }
}
