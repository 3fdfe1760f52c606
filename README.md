# addresses
This package lets a form check an address without calling a central service. It packs a nation's addresses into a few bits apiece. Without unpacking them, it confirms an address, gives it a serial number, lists a building's apartments, offers the closest real houses, and suggests the town or street that was meant.

To change the package, start with the map in register/README.md. NOTES.md has the finer rules.

## Try it
Run these in this folder to try a small form.

    stet build demo/main.stet -o tmp/demo
    tmp/demo 13       # There's no 13 Mill Lane, Ashby. The closest are 11, 15, 9.
    tmp/demo 4        # 4 Mill Lane has apartments 101-102, 201-202.
    tmp/demo 4 201    # Apartment 201, 4 Mill Lane, Ashby has serial number 6.

To use the package in your own project, run `stet add PATH_TO_THIS_FOLDER gov/addresses` there. Put this in src/main.stet, and `stet run src/main.stet` prints "Did you mean one of [11, 15, 9]?"

```stet
import gov/addresses { Address, Builder, Number, Register }

fn main() {
  // Whoever keeps the register packs it once, and publishes the bytes.
  var builder = Builder.new()
  four = Address { town: "Ashby", street: "Mill Lane", house: Number { digits: 4 } }
  for digits in [u32(9), 11, 15, 17] { builder.add(Address { ..four, house: Number { digits } }) }
  for digits in [u32(101), 102] { builder.add(Address { ..four, apartment: Number { digits } }) }

  published = builder.finish().to_bytes()

  // A form loads them, and checks what was typed.
  register = Register.from_bytes(published)
  (town, street) = ("Ashby", "Mill Lane")
  house = Number.parse("13") else return
  if register.serial_of(Address { town, street, house }) is some(serial) {
    Console.print("That's address {serial}.")
  } else if register.apartments_in_short(town, street, house) is some(apartments) {
    Console.print("Which apartment, of {apartments}?")  // 4 gets 101-102
  } else if register.closest(town, street, house) is some(houses) {
    if houses.is_empty() {
      Console.print("There are no houses on that side of the street.")
    } else {
      Console.print("Did you mean one of {houses}?")  // [11, 15, 9]
    }
  } else if register.suggest_streets(town, street, house) is some(streets) {
    names = streets.map(one => one.name).join(", ")  // "Mill Ln" gets Mill Lane
    Console.print(if streets.is_empty() { "No street is like that." } else { "Which street: {names}?" })
  } else {
    towns = register.suggest_towns(town)
    names = towns.map(one => one.name).join(", ")  // "ashbi" gets Ashby
    Console.print(if towns.is_empty() { "No town is like that." } else { "Which town: {names}?" })
  }
}
```

A house or an apartment is a `Number`, such as 12 or 12B. A building and its apartments are separate addresses. If only its apartments were added, the building is refused as an address, but is still offered as a close house. That's why the example asks for apartments first.

| A `Register`'s call | What it returns |
|-|-|
| `has(address)` | Whether the address was registered |
| `serial_of(address)` | Its serial number, or none |
| `address_at(serial)` | The address with that serial number, or none |
| `apartments(town, street, house)` | The building's apartments, or none if there's no such building |
| `apartments_in_short(town, street, house)` | The same as a *short list*, with a range for each floor, such as "1A-1C, 101-104, 1201". A floor is the digits divided by 100, rounded down |
| `closest(town, street, house, count = 3)` | The closest houses on that side, or none if there's no such street |
| `suggest_towns(typed, count = 5)` | The towns that may have been meant |
| `suggest_streets(town, typed, house = none, count = 5)` | The same for a town's streets, or none if there's no such town |
| `to_bytes()`, `Register.from_bytes(bytes)` | A saved copy, and the register from one |

## Suggestions
Each suggestion has a `name`, spelled as it was registered, and a `group`. Names are compared by their *plain forms*, which have no case, accents or apostrophes. A *slip* is one character added, dropped or changed, or two neighbours swapped. A name is in the first group that fits it, and isn't suggested if none does.

| `group.number` | `group` | When a name fits | For Mill Lane |
|-|-|-|-|
| 1 | `:exact` | It's the typed text, byte for byte | Mill Lane |
| 2 | `:same_plain_form` | Its plain form is the typed one | mill-lane |
| 3 | `:start` | Its plain form starts with the typed one | mill, or an empty text |
| 4 | `:slip` | Its plain form is one slip from the typed one | Mlil Lane |
| 5 | `:shortened` | Each typed word shortens a different word of the name, in order, by keeping its first character and dropping any or none of the rest | Mill Ln, or lane |
| 6 | `:start_with_slip` | Some start of its plain form is one slip from the typed one | mlil l |

Groups 4 and 6 need a typed plain form of at least four characters. A name also fits group 5 if it would with its apostrophes read as spaces, so "Alsace" finds Rue d'Alsace.

Suggestions come by group. Within a group, the streets that have the house come first, if one was given. Then come shorter plain forms, in group 5 alone, and then the names with more addresses. The names' bytes settle a tie.

## Limits
- A number has at most one letter, from A to Z. "12½", "12-14" and "Flat A" can't be stored.
- Except in the text that's typed for suggestions, names have to be spelled as they were registered, byte for byte. So a ü and a u with an accent make two streets, or two towns, and both are suggested. The register's keeper should spell each name one way.
- Two slips, words out of order, or a slip along with a shortened word may find nothing. No other typing is guessed at, so "Saint Johns Road" doesn't find St John's Road.
- A short list writes an irregular floor in pieces, such as "101-102, 104", so a floor of only odd doors gets no shorter. It's made from the full list, and may take as much time and memory.
- A call for suggestions reads the name of every town, or of every street in the town, so it takes longer with more names or longer ones.
- Adding reads the town's and the street's names for every address, so very long names make it slow. Adding in random order can take over ten times as long as street by street, and needs far more memory.
- Serial numbers belong to one edition of the register, since adding or removing an address moves all those after it. A file has no edition mark, so store a hash of the file beside a serial number.
- Load only files from the register's keeper. The checksum catches damage, but not tampering. A forged file can have any addresses, be slow to load, or have more apartments than there's memory to list.
- The times here are for a native build. In a browser, use Wasm, since JavaScript is several times slower.

## Size and speed
The module `made_up` invents a nation of any size. These figures are for 30 million addresses, on a shared server with four cores.

    stet build bench/main.stet -o tmp/bench && tmp/bench 30000000 20000000 each

| What | Measured |
|-|-|
| Saved size | 14.7 MB, or 3.9 bits an address |
| Loaded size | 27 MB, or 7.3 bits an address |
| Making up, adding and packing | 0.7 to 1.4 s |
| Saving or loading | 0.05 to 0.1 s |
| Most memory in use during those | about 90 MB |
| Looking up an address, its apartments or the closest houses | 0.14 to 0.45 µs |
| Suggesting towns or streets | 0.2 to 3 ms |

## What's proved
These rules are proved of the code that runs, for streets of any size. The proofs rely on the claims of Stet's own libraries.

- **Addresses.** A register accepts each address that was added, and no other, whatever order they came in.
- **Serial numbers.** Each address has its own, from 0 to `size() - 1` with no gaps, and comes back from it.
- **Saved copies.** If a saved register loads, it accepts the same addresses and gives them the same serial numbers.
- **Apartments.** A building's full list has just its own apartments, in rising order. It has a short list just if it has a full one. That stands for the same apartments in the same order, and is never longer than the full one written out.
- **The closest houses.** Each is real, and is on the typed number's side. They come nearest first with no repeats, and no nearer one is left out. You get as many as you asked for, unless the side has fewer. If the typed house is real, no other comes before it.
- **Suggestions.** Each name is registered, and a street is in the town that you gave. Each is in its right group. They come best first with no repeats, and no better one is left out. You get as many as you asked for, unless fewer fit. No other comes before a name that's typed exactly. `suggest_streets` gives none just if there's no such town.
- **No crashes.** `has`, `serial_of`, `address_at` and `Number.parse` always return, and never panic.
- **Pasted numbers.** Invisible marks and full-width characters, as in "１２", never change what `Number.parse` reads.

A forged file that loads can hold addresses that nobody added, but the other rules still hold for it.

Your own claims can rely on the claims in addresses.stet, as those in slow/importer.sh do. They can't rely on the rule for pasted numbers, whose proof is private to register/numbers.stet. Your program repeats the proofs that it needs, which takes a few minutes the first time, and may need `stet prove --thorough`. To prove that your own lookup can't panic, put `claim never panics` on it. `must not panic` ignores this package's claims, and would refuse the calls.

## What's only tested
Most of these are compared with the slow models in tests/models/, on generated registers. `stet test --scripts` runs all the tests.

- **The other calls finish without a panic,** and a saved register loads. One test checks each of 30 million addresses, and a near miss beside each.
- **Typed text is read by the rules.** That covers which number `Number.parse` reads, and how a plain form is made, with or without invisible marks and full-width characters. The proofs of suggestions take the plain forms as given.
- **An empty answer differs from none.** A house with no apartments gives an empty list or text, and a side with no houses gives an empty list.
- **Serial numbers come in the order that NOTES.md gives.**
- **A short list uses a range wherever NOTES.md says to.**
- **Each street is packed in the fewest bits.** The nation of 30 million takes under 8 bits an address, both saved and loaded, and still does after suggesting. A smaller one may take more.
- **The same addresses always save as the same bytes,** which are those that the first version wrote.
- **A damaged file is refused.** The tests flip every bit of two files. The checksum misses about one random change in four billion.
- **Calls meet their time limits,** with up to ten tries in case the machine is busy.
  - Suggestions take under 10 ms in the nation, and under 200 ms in a town of 100,000 streets, even with 10,000 characters pasted. To leave room in that, Vietnamese, other accented Latin, Greek and Cyrillic names take less than twice as long as ASCII ones for a first word or an empty text.
  - The short list of a million apartments takes under a second.
  - A long name that many streets share doesn't slow packing, saving, loading or suggesting. A town of 100,000 streets whose name is a million bytes loads in under a second.
