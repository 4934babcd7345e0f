// Makes saves in which some of the parts are damaged.
import json
import random
import ./acts { Act }
import ./progress { Progress }
import ./samples { Shuffle }

// `sound` has the parts that weren't damaged, and `lost` names the others in the player's words.
pub data Wreck { text: Text = "", sound: Progress = Progress {}, lost: List<Text> = [] }

// None of these is a plan, a count of stars or an act.
const junk: List<Text> = [
  "null", "true", "-1", "4", "1.5", "1e999", "99999999999999999999", `"2"`, `"encore"`, "[]", `{}`,
  `{"a":1,"a":2}`, "[".repeat(200) + "]".repeat(200),
]

// Each of these changes spoils any plan.
const flaws = [
  (`"spin":`, `"spin":1`),
  (`"spin":`, `"spin":-`),
  (`"spin":`, `"spun":`),
  (`"spin":`, `"spin":20,"spin":`),
  (`"marks":[`, `"marks":[360`),
  (`"marks":[`, `"marks":[0,`),
  ("piccolo", "tuba"),
  ("piccolo", "banjo"),
  (`"order":{"musicians":[`, `"order":{"musicians":["drum",`),
]

type Fate = absent | sound | damaged

pub fn Wreck.new(seed: u32) -> Wreck {
  var rng = random.new(seed), wreck = Wreck {}, plans = List<Text>(), stars = List<Text>()
  for act in Act.all {
    drawn = Shuffle {
      seats: [rng.below(6); 6],
      turns: [rng.below(6); 6],
      spin: 14 + rng.below(15),
      marks: [rng.below(360); 6],
    }.plan()

    var written = json.encode(drawn)
    match Fate.all[rng.below(3)] {
      :absent => continue
      :sound => wreck.sound.plans[act] = drawn
      :damaged => {
        (fair, foul) = flaws[rng.below(flaws.size)]
        written = if rng.below(2) == 0 {
          written.replace(fair, foul)
        } else {
          junk[rng.below(junk.size)]
        }

        wreck.lost.push("{possessive(act)} plan")
      }
    }

    plans.push("[{json.encode(act)},{written}]")
  }

  for act in Act.all {
    fate = Fate.all[rng.below(3)]
    if fate == :sound {
      wreck.sound.best_stars[act] = rng.below(4)
      stars.push("[{json.encode(act)},{wreck.sound.stars(act)}]")
    } else if fate == :damaged {
      wreck.lost.push("{possessive(act)} stars")
      stars.push("[{json.encode(act)},{junk[rng.below(junk.size)]}]")
    }
  }

  wreck.sound.last_act = Act.all[rng.below(5)]
  var last_act = json.encode(wreck.sound.last_act)
  if rng.below(3) == 0 {
    last_act = junk[rng.below(junk.size)]
    wreck.sound.last_act = :rehearsal
    wreck.lost.push("the record of your last act")
  }

  wreck.text = `{"last_act":`
    + last_act
    + `,"plans":[`
    + plans.join(",")
    + `],"best_stars":[`
    + stars.join(",")
    + `]}`
  wreck
}

fn possessive(act: Act) -> Str {
  ["Rehearsal's", "Staircase's", "Royal Boxes'", "Organ Pipes'", "Grand Finale's"][Int(act)]
}
