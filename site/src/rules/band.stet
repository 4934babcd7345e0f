// The six musicians, and the six seats that they hang from.
import json { Json }

pub const band_size = 6

// Each weight includes the instrument.
pub table Musician | nickname: Str | kilograms: Int | color: Literal {
  piccolo          | "Pip"         | 40             | "#8fe388"
  fiddle           | "Vera"        | 50             | "#ff9ecb"
  trumpet          | "Tito"        | 60             | "#62d0ff"
  accordion        | "Ada"         | 70             | "#c3a2ff"
  drum             | "Dot"         | 90             | "#ff9457"
  tuba             | "Bruno"       | 120            | "#ffdc52"
}

pub Musician is Json

// A place in a row of six, such as a seat or a turn to leave.
pub type Slot = Int where 0 <= it < band_size

// How far each seat is from the middle of the pole. Those that start on the left are negative.
pub const seat_decimeters = [-35, -25, -15, 15, 25, 35]

pub fn seat_meters(seat: Slot) -> F64 { F64(seat_decimeters[seat]) / 10.0 }
