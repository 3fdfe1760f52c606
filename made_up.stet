// A made-up nation, for trying the package at any size. A seed always gives the same one.

pub module

import random { Rng }
import ./addresses { Address, Number }

pub data Home { house: Number, apartment: Number? = none }

// No two streets in a town share a name, and no two homes in a street are the same.
pub data Street { town: Text, name: Text, homes: List<Home> }

pub fn Street.address(self, home: Home) -> Address {
  Address { town: @town, street: @name, house: home.house, apartment: home.apartment }
}

// Visits streets until they have exactly `address_count` addresses between them.
pub fn each_street<E>(address_count: Size, seed: Int, visit: fn(Street) fails E) fails E {
  var rng = random.new(seed), left = address_count, towns = 0
  var street = Street { town: "", name: "", homes: [] }
  var is_taken = List.filled(street_endings.size << stem_bits, false)
  while left > 0 {
    street.town.clear()
    add_word(towns, edit street.town)
    street.town.add(town_endings[rng.below(town_endings.size)])
    towns += 1

    // There are many villages and a few cities.
    street_count = 4 + skewed(edit rng, 11)
    var names = List<Int>()
    while left > 0 and names.size < street_count {
      stem = skewed(edit rng, stem_bits)
      ending = rng.below(street_endings.size)
      name = stem * street_endings.size + ending
      if is_taken[name] { continue }
      is_taken[name] = true
      names.push(name)

      street.name.clear()
      add_word(stem, edit street.name)
      street.name.add(" {street_endings[ending]}")
      street.homes.clear()
      add_homes(styles[rng.below(styles.size)], edit rng, edit street.homes)
      street.homes.truncate(left)
      left -= street.homes.size
      visit(street)
    }

    for name in names { is_taken[name] = false }
  }
}

// A street's name is one of 2^stem_bits words, and then an ending.
const stem_bits = 15

const syllables: List<Text> = [
  "al", "bar", "cor", "den", "el", "fen", "gar", "hol", "in", "kes", "lin", "mar", "nor", "ost",
  "pen", "ros",
]

const first_syllables: List<Text> = syllables.map(text => text[..1].upper_ascii() + text[1..])
const town_endings: List<Text> = ["by", "ford", "ham", "ton", "wick"]
const street_endings: List<Text> = ["Avenue", "Close", "Lane", "Road", "Street", "Way"]

// Each number has a word of its own, of two syllables or more.
fn add_word(number: Size, edit text: Text) {
  text.add(first_syllables[number % syllables.size])
  var left = number / syllables.size + 1
  while left > 0 {
    text.add(syllables[left % syllables.size])
    left /= syllables.size
  }
}

// A number of up to `max_bits` bits, where each width is about as likely as any other.
fn skewed(edit rng: Rng, max_bits: Int) -> Size { rng.below(1 << rng.between(0, max_bits)) }

// A side has up to `plots` plots, whose numbers are up to `spacing` apart. The other columns say
// how many plots in 100 are vacant, have lettered houses, and have apartments.
table Style | plots: Int | spacing: Int | vacant: Int | lettered: Int | apartments: Int {
  suburb    | 50         | 1            | 4           | 3             | 0
  old_town  | 35         | 1            | 12          | 12            | 20
  estate    | 10         | 1            | 5           | 2             | 90
  country   | 12         | 60           | 0           | 5             | 0
}

const styles: List<Style> = [
  :suburb,
  :suburb,
  :suburb,
  :suburb,
  :suburb,
  :suburb,
  :old_town,
  :country,
  :country,
  :estate,
]

fn add_homes(style: Style, edit rng: Rng, edit homes: List<Home>) {
  usual_block = Block.draw(12, edit rng)
  for first in [1, 2] {
    var digits = first
    for _ in 0..rng.between(1, style.plots) {
      digits += 2 * rng.below(style.spacing)
      house = Number { digits: u32(digits) }
      digits += 2
      if rng.below(100) < style.vacant and not homes.is_empty() { continue }

      if rng.below(100) >= style.apartments {
        homes.push(Home { house })
      } else {
        block = if style is :estate { usual_block } else { Block.draw(4, edit rng) }
        block.add_homes(house, edit rng, edit homes)
      }

      if rng.below(100) < style.lettered {
        for letter in letters[..rng.between(1, 3)] {
          homes.push(Home { house: Number { digits: house.digits, letter } })
        }
      }
    }
  }
}

const letters: List<addresses.Letter> = ['A', 'B', 'C', 'D', 'E', 'F']

// Apartments go 1, 2, 3, 4, or 101, 102, 201, 202, or 1A, 1B, 2A, 2B.
type Numbering = straight | by_floor | by_letter

type Block { floors: Int, doors: Int, numbering: Numbering }

fn Block.draw(max_floors: Int, edit rng: Rng) -> Block {
  Block {
    floors: rng.between(2, max_floors),
    doors: rng.between(1, min(max_floors, letters.size)),
    numbering: Numbering.all[rng.below(3)],
  }
}

fn Block.add_homes(self, house: Number, edit rng: Rng, edit homes: List<Home>) {
  for floor in 1..=@floors {
    for door in 0..@doors {
      // Now and then two apartments were knocked into one, which makes a layout of its own.
      if floor > 1 and rng.below(300) == 0 { continue }

      apartment = match @numbering {
        :straight => Number { digits: u32((floor - 1) * @doors + door + 1) }
        :by_floor => Number { digits: u32(100 * floor + door + 1) }
        :by_letter => Number { digits: u32(floor), letter: letters[door] }
      }

      homes.push(Home { house, apartment })
    }
  }
}
