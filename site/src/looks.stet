// What a guest looks like. It follows from the name, so that a word is the same person every night.

pub table Hairdo | wears_gown: Bool {
  bun            | true
  curls          | true
  cloche         | true
  bald           | false
  parted         | false
  bowler         | false
}

pub data Look {
  hairdo: Hairdo,
  skin: Literal,
  childhood_hair: Literal,
  cloth: Literal,
  has_glasses: Bool,
  has_mustache: Bool,
}

const skins: List<Literal> = ["#f7d7bd", "#eebd98", "#d49c70", "#b07750", "#8a5a3c"]
const childhood_hairs: List<Literal> = ["#2e211d", "#6b3d22", "#c2562a", "#d9a441"]

const cloths: List<Literal> = [
  "#e2606b", "#4fa3c7", "#e9a93c", "#6bb587", "#a583d6", "#ee8a56",
  "#3fb5ad", "#e78bb6", "#6f86dd", "#a9bd54", "#c9739f", "#8fb3c9",
]

const gown_endings: List<Text> = ["ESS", "LADY", "MAID", "MOTHER", "DAUGHTER", "INA", "MATRIARCH"]
const suit_endings: List<Text> = ["MAN", "FATHER", "MASTER", "BACHELOR", "EMPEROR", "PATRIARCH"]

// The clothes go by the chair and not by the name, so that no two guests come in the same color.
pub fn look_of(name: Str, chair: Size) -> Look {
  var hash = 36
  for letter in name.bytes { hash = (hash * 131 + letter) % 1_000_003 }

  hairdos = Hairdo.all.filter(hairdo => suits_name(hairdo, name))
  hairdo = hairdos[hash % hairdos.size]
  Look {
    hairdo,
    skin: skins[hash / 7 % skins.size],
    childhood_hair: childhood_hairs[hash / 37 % childhood_hairs.size],
    cloth: cloths[chair % cloths.size],
    has_glasses: hash / 151 % 3 > 0,
    has_mustache: not hairdo.wears_gown and hash / 457 % 3 > 0,
  }
}

// A LANDLADY shouldn't come with a mustache.
fn suits_name(hairdo: Hairdo, name: Str) -> Bool {
  endings = if hairdo.wears_gown { suit_endings } else { gown_endings }
  not endings.any(ending => name.ends_with(ending))
}
