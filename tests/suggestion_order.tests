// Compares the suggestions from drawn registers with those of a slow model.

import addresses { Address, Number, Register, Suggestion }
import random { Rng }
import ./helpers { number, on_street, register_of }
import ./models/group_model { group_of }
import ./models/list_model
import ./models/plain_form_model { plain_form }

// Each name that fits and its group, in order. `name_of` gives an address's town or its street.
fn model_suggestions(
  list: [Address],
  typed: Str,
  house: Number?,
  name_of: fn(Address) -> Text,
) -> List<(Text, Int)> {
  var found = Set.of(list.map(name_of))
    .keys()
    .filter_map(name => group_of(name, typed).map(group => (name, group)))
  found.sort_by(((name, group)) => {
    own = list.filter(address => name_of(address) == name)
    has_house = own.any(address => address.house == house)
    size = if group == 5 { plain_form(name).char_count() } else { 0 }
    (group, if has_house { 0 } else { 1 }, size, -own.size, copy name.bytes)
  })

  found
}

fn pairs(found: [Suggestion]) -> List<(Text, Int)> {
  found.map(one => (copy one.name, one.group.number))
}

// These are so alike that drawn names fall in every group, and often tie.
const words: List<Text> = [
  "Mill",
  "MILL",
  "Míll",
  "Hill",
  "Mlil",
  "Ml",
  "Lane",
  "Ln",
  "Lжe",
  "Ｍill",
  "L\u{ad}n",
  "",
  "'",
]

// The highest of these makes a street too large for 32-bit words.
const homes: List<Text> = ["1", "2", "3", "12", "12A", "12Z/1", "12/1", "12/2", "100000"]

fn any_name(edit rng: Rng) -> Text {
  parts = List.filled_by(rng.between(1, 3), _ => words[rng.below(words.size)])
  parts.join([" ", " ", "-", "", "'", "’"][rng.below(6)])
}

fn any_typed(names: [Text], edit rng: Rng) -> Text {
  name = if rng.below(2) == 0 { any_name(edit rng) } else { names[rng.below(names.size)] }
  if rng.below(2) == 0 { name } else { name.first_bytes(rng.below(8)) }
}

test "suggestions agree with the slow model" (seed: Int) {
  var rng = random.new(seed), added = List<Address>()
  towns = List.filled_by(rng.between(1, 8), _ => any_name(edit rng))
  streets = List.filled_by(rng.between(1, 20), _ => any_name(edit rng))
  for _ in 0..rng.below(150) {
    (town, street) = (rng.below(towns.size), rng.below(streets.size))
    added.push(on_street(towns[town], streets[street], homes[rng.below(homes.size)]))
  }

  register = register_of(added)
  list = list_model.in_serial_order(added)
  for _ in 0..20 {
    count = [0, 1, 2, 5, 1 << 56][rng.below(5)]
    town = any_typed(towns, edit rng)
    all_towns = model_suggestions(list, town, none, address => address.town)
    expect pairs(register.suggest_towns(town, count)) == all_towns.first_items(count)

    typed = any_typed(streets, edit rng)
    house = Number.parse(["", "1", "12", "12A", "12Z", "14", "100000", "4294967295"][rng.below(8)])
    in_town = list.filter(address => address.town == town)
    all_streets = model_suggestions(in_town, typed, house, address => address.street)
    expect register.suggest_streets(town, typed, house, count).map(found => pairs(found))
      == if in_town.is_empty() { none } else { some(all_streets.first_items(count).list()) }
  }
}
