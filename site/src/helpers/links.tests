// Links to open as Guest Act.
import codec

// What a link to the wide layout carries. It's spelled out, since links that have been sent must go
// on working.
pub const wide_parcel = `{"spots":[{"x":-98,"y":24},{"x":-67,"y":17},{"x":-25,"y":10},`
  + `{"x":25,"y":10},{"x":50,"y":17},{"x":75,"y":24}],`
  + `"soloist":"piccolo","gold_cushion":0,"chalk":100,"plan":{`
  + `"seating":{"musicians":["piccolo","trumpet","tuba","drum","accordion","fiddle"]},`
  + `"order":{"musicians":["fiddle","piccolo","accordion","trumpet","drum","tuba"]},`
  + `"spin":20,"marks":[135,225,120,67,235,345]}}`

pub fn link_to(parcel: Str) -> Text { "/#act={codec.base64_url(parcel)}" }

pub const first_link = link_to(wide_parcel)

// This has Bruno as the soloist, and D as the gold cushion.
pub const second_link =
  link_to(wide_parcel.replace(`"piccolo","gold_cushion":0`, `"tuba","gold_cushion":3`))
