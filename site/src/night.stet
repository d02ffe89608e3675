// A night is one puzzle: a kind of dance and a number. The same night always has the same guests.
import json { Json }

pub const nights_per_occasion = 100

pub table Occasion | title: Str     | guest_count: Int | max_name_size: Int {
  rehearsal        | "Rehearsal"    | 4                | 9
  tea              | "Tea dance"    | 6                | 10
  supper           | "Supper dance" | 8                | 11
  ball             | "Grand ball"   | 12               | 12
}

pub Occasion is Json

pub type NightNumber = Int where 1 <= it <= nights_per_occasion

pub data Night { occasion: Occasion, number: NightNumber }
pub Night is Json

pub const first_night = Night { occasion: :rehearsal, number: 1 }

// How a night is named in a link, as in "tea-12".
pub fn Night.code(self) -> Text { "{@occasion.name}-{@number}" }

// How a night is named to the player, as in "Tea dance 12".
pub fn Night.title(self) -> Text { "{@occasion.title} {@number}" }

pub fn Night.from_code(code: Str) -> Night? {
  (name, some(digits)) = code.cut('-') else return none
  Night { occasion: try Occasion.from_name(name), number: try NightNumber.of(try digits.to_int()) }
}

// Counts on or back through the nights of one occasion, and wraps around at the ends.
pub fn Night.plus(self, step: i8) -> Night {
  Night { ..self, number: (@number - 1 + step).floor_mod(nights_per_occasion) + 1 }
}
