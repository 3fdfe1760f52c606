// Types and pastes names in the nation of 30 million and in towns of 100,000 streets, and checks
// how long each call for suggestions takes, and that the nation is no larger afterward.
// test/typing.sh builds and runs this.

import addresses { Address, Group, Number, Register }
import bytes
import ../fixtures/cities
import ../fixtures/keystrokes
import ../fixtures/nations
import ../fixtures/timing { expect_in_time, timed }

const address_count = 30_000_000
const max_loaded_bits_per_address = 8

// How a town's street names start, and the letters of their other words. Between them they have
// stacked accents, capitals, letters that become two, apostrophes and other scripts.
const alphabets: List<(Text, Text)> = [
  ("Đường Nguyễn", "ầệịọưởhtnmv"),
  ("Straße Łęczn", "ßæœøłżółćñü"),
  ("ΟΔΌΣ Αθηναΐς", "άέήίόύώΐΔςλ"),
  ("Улица Об’їзн", "йёїЖЙавгдлн"),
]

fn main() {
  var street_counts = Map<Text, Int>()
  builder = nations.builder_of(address_count, 7, street => street_counts.increment(street.town))
  nation = Register.from_bytes(builder.finish().to_bytes())
  if nation.suggest_towns("", address_count).size != street_counts.size {
    panic("a town is missing")
  }

  for town, count in street_counts {
    if nation.suggest_streets(town, "", count: address_count)?.size != count {
      panic("{town} lacks a street")
    }
  }

  largest = street_counts.entry_list().max_by(entry => entry.value) else panic("there are no towns")
  var serial = 0
  while address_at(nation, serial).town != largest.key { serial += 1000 }
  type_in(nation, address_at(nation, serial), 10ms)
  loaded_size = bytes.memory_size(nation) else panic("a register's memory can be measured")
  if 8 * loaded_size >= max_loaded_bits_per_address * address_count {
    panic("it took {loaded_size} bytes after suggesting")
  }

  city = cities.with_numbered_streets("Rue de l'Église")
  type_in(city, address_at(city, city.size() / 2), 200ms)

  in_ascii = cities.with_random_words("Duong Nguyen", "aeiouyhtnmv")
  for (stem, letters) in alphabets { check_city(stem, letters, in_ascii) }
}

// The limit of 200 ms may only be missed on a slower machine than this one. So to leave room, a
// call also has to take less than twice as long as it does for such names in ASCII.
fn check_city(stem: Str, letters: Str, in_ascii: Register) {
  city = cities.with_random_words(stem, letters)
  type_in(city, address_at(city, city.size() / 2), 200ms)
  for (typed, ascii) in [(stem.cut(' ').0, "Duong"), ("", "")] {
    expect_in_time("\"{typed}\" for {stem}", () => {
      (spent, usual) = (time_of_start(city, typed), time_of_start(in_ascii, ascii))
      (spent, min(200ms, 2 * usual))
    })
  }
}

// Times the suggestions for a text that every street's name starts with.
fn time_of_start(city: Register, typed: Str) -> Duration {
  house = Number { digits: 3 }
  (found, spent) = timed(() => city.suggest_streets(cities.town, typed, house) else [])
  if found.map(one => one.group.number) != [3, 3, 3, 3, 3] {
    panic("{typed} got the wrong suggestions")
  }

  spent
}

fn address_at(register: Register, serial: Int) -> Address {
  register.address_at(serial) else panic("{serial} has no address")
}

fn type_in(register: Register, real: Address, limit: Duration) {
  check_field(real.town, limit, typed => register.suggest_towns(typed).first()?.group)
  check_field(real.street, limit, typed => {
    found =
      register.suggest_streets(real.town, typed, real.house) else panic("{real.town} is missing")
    found.first()?.group
  })
}

// `best_group` asks for suggestions, and returns the first one's group.
fn check_field(name: Str, limit: Duration, best_group: fn(Str) -> Group?) {
  for typed in keystrokes.inputs_for(name) {
    expect_in_time(typed.first_bytes(40), () => {
      (group, spent) = timed(() => best_group(typed))

      // A text of nothing but accents is like an empty one, and the other pasted texts fit nothing.
      is_start = name.starts_with(typed) or typed.starts_with("\u{301}")
      is_right = if is_start { group is some(found) and found.number <= 3 } else { group is none }
      if not is_right { panic("{typed.first_bytes(40)} got the wrong suggestions") }
      (spent, limit)
    })
  }
}
