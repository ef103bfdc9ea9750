// Writes a house's label in any layout that NOTES.md allows, and damages it.
import random { Rng }
import ./worlds { House, pick }

// `is_laid_out` is false if too little is left of the word Apt for it to count. `apartment` is
// the one that the sender wrote.
pub data Scraps { typed: Text, is_laid_out: Bool, has_wrong_guess: Bool, apartment: Text? }

type Role = text | separator | announcement | apartment
data Stretch { written: Text, role: Role = :text }

pub fn generate(edit rng: Rng, house: House) -> Scraps {
  damage_rate = pick(edit rng, [0.0, 0.1, 0.3])
  var typed = "", has_wrong_guess = false, smear_left = 0
  var is_laid_out = true
  var apartment: Text? = none
  for stretch in write_label(edit rng, house) {
    var certain = ""
    for character in stretch.written.chars {
      if smear_left == 0 and rng.chance(damage_rate / 3.0) {
        typed += "*"
        smear_left = rng.below(6)
      }

      // Only a smear can hide what separates two parts.
      if smear_left > 0 {
        smear_left -= 1
      } else if stretch.role is :separator or not rng.chance(damage_rate) {
        typed.push_char(character)
        certain.push_char(character)
      } else {
        harm = rng.below(3)
        typed += ["?", "[{character}]", "[x]"][harm]
        has_wrong_guess = has_wrong_guess or harm == 2
      }
    }

    if stretch.role is :announcement { is_laid_out = certain == "#" or certain.size >= 2 }
    if stretch.role is :apartment { apartment = stretch.written }
  }

  Scraps { typed, is_laid_out, has_wrong_guess, apartment }
}

fn write_label(edit rng: Rng, house: House) -> List<Stretch> {
  address = pick(edit rng, house.forms()).address
  var parts = some_of(edit rng, address.building, address.street)
    + some_of(edit rng, address.town, address.postcode)
  if not house.building.apartments.is_empty() and rng.chance(0.7) {
    word = pick(edit rng, ["Apt", "Flat", "Suite", "#"])
    gap = Stretch { written: if word == "#" { "" } else { " " }, role: :separator }
    number = Stretch { written: pick(edit rng, house.building.apartments), role: :apartment }
    parts.insert(rng.below(parts.size + 1), [
      Stretch { written: word, role: :announcement },
      gap,
      number,
    ])
  }

  parts.join([Stretch { written: pick(edit rng, [" ", ", ", "\n"]), role: :separator }])
}

// Two parts, in either order. Each may be torn off.
fn some_of(edit rng: Rng, first: Str, second: Str) -> List<List<Stretch>> {
  var kept = List<List<Stretch>>()
  for written in [first, second] {
    if rng.chance(0.8) { kept.push([Stretch { written }]) }
  }

  rng.shuffle(edit kept)
  kept
}

// The characters that are outside brackets, apart from gaps and commas, in capitals.
pub fn Scraps.certain(self) -> List<Char> {
  var found = List<Char>(), is_guess = false
  for character in @typed.upper_ascii().chars {
    if character is '[' | ']' { is_guess = character == '[' }
    if not is_guess and character is not ']' | '?' | '*' | ' ' | ',' | '\n' {
      found.push(character)
    }
  }

  found
}
