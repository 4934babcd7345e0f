// Writes a win as a link's fragment, and reads one back. Anyone can write a link, so the layout is
// checked again and the plan is flown again.
import codec
import json { Json }
import ./balance { Refusal }
import ./band { Musician, Slot, band_size }
import ./layout { Chalk, Layout, Misplacement, Spot, Stars, find_misplacement }
import ./plan { Plan }
import ./win { Win, stars_earned }

// Links that have been sent have this prefix, and then a Parcel as JSON in base64.
pub const prefix = "act="

// Its layout has yet to be checked, so that a forbidden one can be told from one that's garbled.
data Parcel {
  spots: [Spot; band_size],
  soloist: Musician,
  gold_cushion: Int,
  chalk: Int,
  plan: Plan,
}

Parcel is Json { is_saved = true }

pub type Fault =
  | unreadable
  | forbidden_layout(Misplacement?)
  | refused(Plan, Refusal)
  | too_few_stars(Stars)

pub fn fragment_for(won: Win) -> Text {
  shared = won.layout
  wrapped(Parcel {
    spots: shared.spots,
    soloist: shared.soloist,
    gold_cushion: shared.gold_cushion,
    chalk: shared.chalk,
    plan: won.plan,
  })
}

fn wrapped(parcel: Parcel) -> Text { prefix + codec.base64_url(json.encode(parcel)) }

fn unwrapped(fragment: Str) -> Parcel? {
  bytes = try codec.from_base64_exact(try fragment.strip_prefix(prefix), codec.base64_url_safe)
  json.try_decode<Parcel>(try bytes.utf8())
}

pub fn win_in(fragment: Str) -> Win fails Fault {
  claim succeeds
    == (unwrapped(fragment) is some(sent)
      and sent.layout() is some(allowed)
      and stars_earned(allowed, sent.plan) == 3)
  claim if succeeds {
    unwrapped(fragment) is some(sent)
      and sent.layout() == result.layout
      and sent.plan == result.plan
  }

  sent = unwrapped(fragment) else fail Fault.unreadable
  allowed = sent.layout() else fail Fault.forbidden_layout(find_misplacement(sent.spots))
  if balance.find_refusal(sent.plan) is some(refusal) { fail Fault.refused(sent.plan, refusal) }
  Win.of(allowed, sent.plan) else fail Fault.too_few_stars(stars_earned(allowed, sent.plan))
}

fn Parcel.layout(self) -> Layout? {
  Layout.of(@spots, @soloist, try Slot.of(@gold_cushion), try Chalk.of(@chalk))
}
