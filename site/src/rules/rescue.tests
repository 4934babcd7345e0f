import ./samples { Scatter, Shuffle, wide_layout, wide_plan }
import ./words
import ./wrecks { Wreck }

test "whatever the page saves opens whole" (
  last_act: Act,
  plans: List<(Act, Shuffle)>,
  best_stars: Map<Act, Stars>,
  scatter: Scatter,
) {
  var saved = Progress { last_act, best_stars, own_layout: scatter.layout() }
  saved.best_stars.retain((act, _) => act.is_fixed)
  saved.invitation = Setup { layout: wide_layout(), plan: wide_plan() }
  saved.award(:own, wide_layout(), wide_plan())
  saved.award(:guest, wide_layout(), acts.opening_plan)
  for (act, shuffle) in plans { saved.plans[act] = shuffle.plan() }
  expect Rescue.of(json.encode(saved)) == Rescue { progress: saved, losses: [] }
}

test "just the sound parts are loaded, and just the others are named" (seed: u32) {
  wreck = Wreck(seed)
  rescued = Rescue.of(wreck.text)
  expect rescued.progress == wreck.sound and rescued.losses.size == wreck.lost.size
  expect wreck.lost.all(
    part => words.damage(rescued.losses).lower_ascii().contains(part.lower_ascii())
  )
}

test "text that's no save at all loses everything" {
  expect Rescue.of(each("", "oops", "null", "7", "[]", `{"last_act":"finale","pla`))
    == Rescue { progress: Progress {}, losses: [:everything] }
}

// Gives the stars that are kept of each act, and what the player is told.
fn with_stars(list: Str) -> (List<Stars>, Text) {
  rescued = Rescue.of(`{"last_act":"finale","plans":[],"best_stars":` + list + `}`)
  expect rescued.progress.last_act == :finale
  (fixed_acts.map(act => rescued.progress.stars(act)), words.damage(rescued.losses))
}

test "a pair that doesn't say whose it is costs no other" {
  pair =
    each(`["encore",2]`, `["own",3]`, "7", "[]", "null,null", `["staircase",3]`, `["staircase",9]`)
  expect with_stars(`[["staircase",1],` + pair + `,["finale",2]]`)
    == ([0, 1, 0, 0, 2], "Your save was damaged. An unknown act's stars were lost.")
}

test "a pair that's too short or too long is lost by name" {
  expect with_stars("[" + each(`["organ_pipes"]`, `["organ_pipes",1,1]`) + `,["finale",2]]`)
    == ([0, 0, 0, 0, 2], "Your save was damaged. Organ Pipes' stars were lost.")
}

expect with_stars("null")
  == ([0, 0, 0, 0, 0], "Your save was damaged. Every act's stars were lost.")

expect words.damage(Rescue.of(`{"best_stars":[["finale",4]]}`).losses)
  == "Your save was damaged. Every act's plan, Grand Finale's stars and the record of your last act were lost."

test "every form of save opens whole, and only a sound one with dates is merged" {
  five_act = `{"last_act":"finale","plans":[],"best_stars":[]`
  seven_act = json.encode(Progress { last_act: :finale }).cut_text(`,"changed_at"`).0
  (fields, dates, response) = each(
    (five_act, "", Response.take_as_it_stands),
    (seven_act, "", Response.take_as_it_stands),
    (seven_act, `,"changed_at":7`, Response.take_as_it_stands),
    (seven_act, `,"changed_at":[]`, Response.merge),
    (five_act, `,"changed_at":[]`, Response.merge),
  )
  text = fields + dates + `}`
  expect Rescue.of(text).progress == Progress { last_act: :finale }
  expect Rescue.of(text).response() == response
  expect Rescue.of(text.replace("finale", "encore")).response() == :report_damage
}

test "Own Act's and Guest Act's fields are only missed from a save that has a trace of either" {
  expect Rescue.of(`{"last_act":"finale","plans":[],"best_stars":[]}`).losses.is_empty()
  expect words.damage(Rescue.of(`{"last_act":"own","plans":[],"best_stars":[]}`).losses)
    == "Your save was damaged. Own Act's layout, Own Act's stars and Guest Act's stars were lost."
  expect words.damage(Rescue.of(json.encode(Progress {}).replace("own_stars", "x")).losses)
    == "Your save was damaged. Own Act's stars were lost."
}

test "Guest Act goes with its plan, and no stars, if its invitation is damaged or missing" {
  var kept = Progress {}
  kept.award(:guest, wide_layout(), acts.opening_plan)
  invitation = Setup { layout: wide_layout(), plan: wide_plan() }
  var saved = Progress { ..kept, last_act: :guest, invitation }
  saved.plans[:guest] = acts.opening_plan
  (fair, foul) = each(
    ("345", "275"),
    ("invitation", "x"),
    (`"layout":{"spots":[{"x":-`, `"layout":{"spots":[{"x":-1`),
  )
  rescued = Rescue.of(json.encode(saved).replace(fair, foul))
  expect rescued.progress == kept
  expect words.damage(rescued.losses) == "Your save was damaged. Guest Act was lost."
}

test "an invitation that's null is damage, since the page would have left it out" {
  nulled = json.encode(Progress {}).replace(`"plans"`, `"invitation":null,"plans"`)
  expect Rescue.of(nulled).losses == [:guest_act]
}
