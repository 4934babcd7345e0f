// Makes saves in which some of the parts are damaged.
import json
import random
import ./acts { Act, fixed_acts, opening_plan }
import ./progress { Progress, Setup }
import ./samples { Shuffle, solution_to, wide_layout, wide_plan }
import ./scorebook { Best, Scorebook }

// `sound` has the parts that weren't damaged, and `lost` names the others in the player's words.
pub data Wreck { text: Text = "", sound: Progress = Progress {}, lost: List<Text> = [] }

// None of these is a plan, a count of stars or an act.
const junk: List<Text> = [
  "null", "true", "-1", "4", "1.5", "1e999", "99999999999999999999", `"2"`, `"encore"`, "[]", `{}`,
  `{"a":1,"a":2}`, "[".repeat(200) + "]".repeat(200),
]

// Each of these changes spoils any plan.
const plan_flaws = [
  (`"spin":`, `"spin":1`),
  (`"spin":`, `"spin":-`),
  (`"spin":`, `"spun":`),
  (`"spin":`, `"spin":20,"spin":`),
  (`"marks":[`, `"marks":[360`),
  (`"marks":[`, `"marks":[0,`),
  ("piccolo", "tuba"),
  ("piccolo", "banjo"),
  (`"order":{"musicians":[`, `"order":{"musicians":["drum",`),
]

// And each of these spoils any layout.
const layout_flaws = [
  (`"y":`, `"y":-`),
  (`"y":`, `"y":1`),
  (`"x":`, `"x":90,"was":`),
  (`"spots":[`, `"spots":[{"x":0,"y":10},`),
  (`"chalk":`, `"chalk":1`),
  (`"gold_cushion":`, `"gold_cushion":1`),
  (`"soloist":"`, `"soloist":"bass `),
]

type Fate = absent | sound | damaged

pub fn Wreck.new(seed: u32) -> Wreck {
  var rng = random.new(seed), wreck = Wreck {}
  plans = wreck.plans_text(edit rng)
  best_stars = wreck.best_stars_text(edit rng)
  own_layout = wreck.own_layout_text(edit rng)
  own_stars = scorebook_text(:own, edit wreck.sound.own_stars, edit wreck.lost, edit rng)
  guest_stars = scorebook_text(:guest, edit wreck.sound.guest_stars, edit wreck.lost, edit rng)
  last_act = wreck.last_act_text(edit rng)

  // This comes last, since losing Guest Act changes the plans and the last act.
  invitation = wreck.invitation_text(edit rng)
  fields = [
    ("last_act", last_act), ("plans", plans), ("best_stars", best_stars),
    ("own_layout", own_layout), ("own_stars", own_stars),
    ("invitation", invitation), ("guest_stars", guest_stars),
  ]

  wreck.text = `{` + fields.map(((name, written)) => "\"{name}\":{written}").join(",") + `}`
  wreck
}

// Each of these writes one field of the save, and notes what's sound and what's lost of it.
fn Wreck.plans_text(edit self, edit rng: random.Rng) -> Text {
  var pairs = List<Text>()
  for act in Act.all {
    drawn = Shuffle {
      seats: [rng.below(6); 6],
      turns: [rng.below(6); 6],
      spin: 14 + rng.below(15),
      marks: [rng.below(360); 6],
    }.plan()

    var written = json.encode(drawn)
    match Fate.all[rng.below(3)] {
      :absent => continue
      :sound => @sound.plans[act] = drawn
      :damaged => {
        written = spoiled(written, plan_flaws, edit rng)
        @lost.push("{possessive(act)} plan")
      }
    }

    pairs.push("[{json.encode(act)},{written}]")
  }

  "[{pairs.join(",")}]"
}

fn Wreck.best_stars_text(edit self, edit rng: random.Rng) -> Text {
  var pairs = List<Text>()
  for act in fixed_acts {
    fate = Fate.all[rng.below(3)]
    if fate == :sound {
      @sound.best_stars[act] = rng.below(4)
      pairs.push("[{json.encode(act)},{@sound.stars(act)}]")
    } else if fate == :damaged {
      @lost.push("{possessive(act)} stars")
      pairs.push("[{json.encode(act)},{junk[rng.below(junk.size)]}]")
    }
  }

  "[{pairs.join(",")}]"
}

fn Wreck.own_layout_text(edit self, edit rng: random.Rng) -> Text {
  if rng.below(2) == 0 {
    @sound.own_layout = wide_layout()
    return json.encode(wide_layout())
  }

  @lost.push("Own Act's layout")
  spoiled(json.encode(wide_layout()), layout_flaws, edit rng)
}

fn Wreck.last_act_text(edit self, edit rng: random.Rng) -> Text {
  @sound.last_act = Act.all[rng.below(Act.all.size)]
  if rng.below(3) != 0 { return json.encode(@sound.last_act) }
  @sound.last_act = :rehearsal
  @lost.push("the record of your last act")
  junk[rng.below(junk.size)]
}

fn Wreck.invitation_text(edit self, edit rng: random.Rng) -> Text {
  sent = Setup { layout: wide_layout(), plan: wide_plan() }
  if rng.below(2) == 0 {
    @sound.invitation = sent
    return json.encode(sent)
  }

  _ = @sound.plans.swap_remove(:guest)
  if @sound.last_act == :guest { @sound.last_act = :rehearsal }
  @lost.retain(part => part != "Guest Act's plan")
  @lost.push("Guest Act")
  spoiled(
    json.encode(sent),
    if rng.below(2) == 0 { layout_flaws[..] } else { plan_flaws[..] },
    edit rng,
  )
}

fn spoiled(written: Str, flaws: [(Str, Str)], edit rng: random.Rng) -> Text {
  (fair, foul) = flaws[rng.below(flaws.size)]
  if rng.below(2) == 0 { written.replace(fair, foul) } else { junk[rng.below(junk.size)] }
}

// This borrows the fixed acts' layouts, since each has a plan that's known to win.
fn scorebook_text(
  owner: Act,
  edit sound: Scorebook,
  edit lost: List<Text>,
  edit rng: random.Rng,
) -> Text {
  if rng.below(8) == 0 {
    lost.push("{possessive(owner)} stars")
    return junk[rng.below(junk.size)]
  }

  var pairs = List<Text>(), damaged = 0
  for act in fixed_acts {
    best = [Best.stars(1), Best.stars(2), Best.won(solution_to(act))][rng.below(3)]
    var layout_text = json.encode(act.first_layout()), best_text = json.encode(best)
    match Fate.all[rng.below(3)] {
      :absent => continue
      :sound => expect sound.restore(act.first_layout(), best)
      :damaged => {
        damaged += 1
        match rng.below(4) {
          0 => layout_text = spoiled(layout_text, layout_flaws, edit rng)
          1 => best_text = spoiled(json.encode(Best.won(solution_to(act))), plan_flaws, edit rng)
          2 => best_text = json.encode(Best.won(opening_plan))
          else => best_text = `{"stars":3}`
        }
      }
    }

    pairs.push("[{layout_text},{best_text}]")
  }

  if damaged > 0 { lost.push("{possessive(owner)} stars for {damaged} layout") }
  `{"bests":[` + pairs.join(",") + `]}`
}

fn possessive(act: Act) -> Str {
  [
    "Rehearsal's", "Staircase's", "Royal Boxes'", "Organ Pipes'", "Grand Finale's", "Own Act's",
    "Guest Act's",
  ][Int(act)]
}
