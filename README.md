# addresses
Packs a nation's addresses into about four bits apiece in a file, and seven in memory, so that a form can check one without calling a central service. It confirms an address, gives it a serial number, lists a building's apartments, offers the closest real numbers and suggests the town or street that was meant, all without unpacking anything.

Add it to your project with `stet add PATH_TO_THIS_FOLDER gov/addresses`, and then:

```stet
import gov/addresses { Address, Builder, Number, Register }

fn main() {
  // Whoever keeps the register packs it once, and publishes the bytes.
  var builder = Builder.new()
  four = Address { town: "Ashby", street: "Mill Lane", house: Number { digits: 4 } }
  for digits in [u32(9), 11, 15, 17] { builder.add(Address { ..four, house: Number { digits } }) }
  for digits in [u32(101), 102] { builder.add(Address { ..four, apartment: Number { digits } }) }

  published = builder.finish().to_bytes()

  // A form loads them, and checks what was typed.
  register = Register.from_bytes(published)
  (town, street) = ("Ashby", "Mill Lane")
  house = Number.parse("13") else return
  if register.serial_of(Address { town, street, house }) is some(serial) {
    Console.print("That's address {serial}.")
  } else if register.apartments_in_short(town, street, house) is some(apartments) {
    Console.print("Which apartment, of {apartments}?")  // 4 gets 101-102
  } else if register.closest(town, street, house) is some(houses) {
    if houses.is_empty() {
      Console.print("There are no houses on that side of the street.")
    } else {
      Console.print("Did you mean one of {houses}?")  // [11, 15, 9]
    }
  } else if register.suggest_streets(town, street, house) is some(streets) {
    names = streets.map(one => one.name).join(", ")  // "Mill Ln" gets Mill Lane
    Console.print(if streets.is_empty() { "No street is like that." } else { "Which street: {names}?" })
  } else {
    towns = register.suggest_towns(town)
    names = towns.map(one => one.name).join(", ")  // "ashbi" gets Ashby
    Console.print(if towns.is_empty() { "No town is like that." } else { "Which town: {names}?" })
  }
}
```

An `Address` has a town, a street, a house and perhaps an apartment. The last two are each a `Number`, such as 12 or 12B. `Number.parse` reads one that was typed. It drops the invisible marks that pasted text often has, and reads full-width characters as their ASCII twins, so "１２ｂ" is 12B. A building that has only apartments is refused as an address, but is offered as a close number. So ask for the apartments first, as the example does, or it would be offered in place of itself.

| A `Register`'s call | What it returns |
|-|-|
| `has(address)` | Whether the address was registered |
| `serial_of(address)` | Its serial number, from 0 to `size() - 1`, or none |
| `address_at(serial)` | The address with that serial number, or none |
| `apartments(town, street, house)` | The building's apartments in order, or none if there's no such building |
| `apartments_in_short(town, street, house)` | The same as one text, such as "1A-1C, 101-104, 1201". It's empty for a house with no apartments |
| `closest(town, street, house, count = 3)` | The closest real houses on that side, by their digits and then their letters, or none if there's no such street |
| `suggest_towns(typed, count = 5)` | The towns that may have been meant, best first |
| `suggest_streets(town, typed, house = none, count = 5)` | The same for a town's streets, or none if there's no such town |
| `to_bytes()`, `Register.from_bytes(bytes)` | A saved copy, and the register from one. Loading fails if the copy is damaged |

demo/main.stet is a small form, and the module `made_up` invents a nation of any size.

    stet build demo/main.stet -o tmp/demo
    tmp/demo 13       # There's no 13 Mill Lane, Ashby. The closest are 11, 15, 9.
    tmp/demo 4        # 4 Mill Lane has apartments 101-102, 201-202.
    tmp/demo 4 201    # Apartment 201, 4 Mill Lane, Ashby has serial number 6.

## Short lists
A short list has a range for each floor, lowest first. An apartment's floor is its digits divided by 100, rounded down. A range never stands for an apartment that isn't there, and never hides one that is, so an irregular floor is written in pieces.

| The building's apartments | Its short list |
|-|-|
| 101, 102, 103, 201, 202 and 1201 | 101-103, 201-202, 1201 |
| 1A, 1B, 1C, 107, 107A and 107B | 1A-1C, 107-107B |
| Each from 0 to 250 | 0-250 |
| 101, 102 and 104 | 101-102, 104 |
| 1, 2, 2A, 3 and 4 | 1-2, 2A, 3-4 |
| 1A, 1B, 2A and 2B | 1A-1B, 2A-2B |

## Suggestions
A `Suggestion` has a `name`, spelled as it was registered, and a `group`. Names and typed text are compared by their *plain forms*, which have no case, accents or apostrophes, and have one space for any white space, full stops, commas and hyphens between words. Invisible marks and full-width twins are read as they are in a number. NOTES.md has the exact steps. A *slip* is one character added, dropped or changed, or two neighbours swapped. A name is in the first group that fits it, and isn't suggested if none does.

| `group.number` | `group` | When a name fits | For Mill Lane |
|-|-|-|-|
| 1 | `:exact` | It's the typed text, byte for byte | Mill Lane |
| 2 | `:same_plain_form` | Its plain form is the typed one | mill-lane |
| 3 | `:start` | Its plain form starts with the typed one | mill, or an empty text |
| 4 | `:slip` | Its plain form is one slip from the typed one | Mlil Lane |
| 5 | `:shortened` | Each typed word shortens a different word of the name, in order, by keeping its first character and dropping any or none of the rest | Mill Ln, or lane |
| 6 | `:start_with_slip` | Some start of its plain form is one slip from the typed one | mlil l |

A name also fits group 5 if it would with each of its apostrophes read as a space, so "Alsace" finds Rue d'Alsace.

Suggestions come by group. Within a group, the streets that have the house come first, if one was given. Then come shorter plain forms, in group 5 alone, and then the names with more addresses. The names' bytes settle a tie.

## Limits
- A house or an apartment is a number with at most one letter, from A to Z. "12½", "12-14" and "Flat A" can't be stored.
- Except in the text that's typed for suggestions, a town and a street have to be spelled as they were registered, byte for byte. If "Mühlweg" was registered with its ü as one character, it isn't found with a u and then an accent.
- Two spellings that look alike are two streets, or two towns, and both are suggested. So the keeper should spell each name one way.
- Two slips, words out of order, or a slip along with a shortened word such as "Rd" may find nothing. So may one slip, if the typed plain form has under four characters. No other typing is guessed at, so "Saint Johns Road" doesn't find St John's Road.
- An irregular floor is written in pieces, and there's no notation for every other door. So a floor of only odd doors is no shorter in the short list.
- A short list is made from the full one, so its time and memory grow with the building's apartments, however short the text is. It may cost as much as the full one.
- A call for suggestions reads the name of every town, or of every street in the town, so its time grows with how many there are and how long they are.
- The time limits and timings here are for a native build. In a browser, use Wasm, since JavaScript is several times slower.
- Adding addresses in random order can take over ten times as long as adding them street by street, and needs far more memory.
- Serial numbers belong to one edition of the register. Adding or removing an address moves all those after it, so a form that stores a serial number has to know which edition it came from. A file has no edition mark. But the same addresses always save as the same bytes, so a form can store a hash of the file beside a serial number.
- Load only files from the register's keeper. A file has no signature and no limits, and its checksum catches damage and not tampering. A forged file can have any addresses. It can also be slow to load, or have a building with more apartments than there's memory to list.

## How it's packed
register/README.md is a map of the code, and says how the addresses are packed.

## Size and speed
    stet build bench/main.stet -o tmp/bench && tmp/bench 30000000 20000000 each

For 30 million made-up addresses in 460,000 streets, on a shared Xeon server with four cores:

| What | Measured |
|-|-|
| Saved size, with all the names | 14.7 MB, or 3.9 bits an address |
| Loaded size | 27 MB, or 7.3 bits an address |
| Making up and adding, street by street | 0.6 to 1.2 s, of which making up is over a third |
| Packing | 0.12 to 0.2 s |
| Saving, or loading and checking | 0.05 to 0.1 s |
| Most memory in use during all that | about 90 MB |
| `has` or `serial_of`, at random | 0.14 to 0.3 µs |
| `address_at`, `apartments` or `closest` | 0.18 to 0.45 µs |
| `apartments_in_short`, for a separate building of a million apartments | 16 to 135 ms, the most when no two make a range |
| `suggest_towns`, at each keystroke or with 10,000 characters pasted | 1.3 to 1.5 ms, and about 3 at most |
| `suggest_streets`, likewise | 0.2 ms, and about 2 at most |

The ranges come from other load on the machine, since a lookup mostly waits for memory. Packing, saving and loading use a core for each 4,096 streets, up to 16, and take about twice as long on one. bench/unusual.stet times adding in random order, and unusual registers such as a town of 100,000 streets. There `suggest_streets` takes 15 to 70 ms with Latin, Greek or Cyrillic names of about 30 characters, and about 40 ms with Vietnamese ones. Scripts such as Thai and Korean take about twice as long.

## What's proved
These are proved of the code that runs, for streets of any size. The claims are in addresses.stet and register/numbers.stet.

Addresses and serial numbers:
- **A register accepts each address that was added, and no other,** even in the middle of a run, and whatever order they came in.
- **Serial numbers have no gaps.** Each accepted address has one from 0 to `size() - 1`, and each of those belongs to just one address.
- **An address comes back from its serial number.**
- **If a saved register loads, it accepts the same addresses as before,** and gives them the same serial numbers.
- **`has`, `serial_of`, `address_at` and `Number.parse` always return,** and never panic.
- **Invisible marks and full-width twins never change which number `Number.parse` reads,** or whether it reads one.

Apartments:
- **A building's full list has each of its own apartments, and no others,** in rising order and with no repeats.
- **A building has a short list if it has a full one, and not otherwise.**
- **The short list stands for the same apartments in the same order.** It's never longer than the full one written with a comma and a space between its numbers.

The closest houses:
- **Each is real, and is on the same side as the typed number.** A building that has only apartments counts as real, though `has` refuses it without an apartment.
- **They come nearest first, with no repeats, and no nearer one is left out.** You get as many as you asked for, unless the side has fewer.
- **If the typed house is real, letter and all, it's the first,** unless you asked for none.

Suggestions:
- **Each suggested name is registered,** and a suggested street is in the town that you gave. `suggest_streets` gives none if there's no such town, and a list otherwise.
- **Each is in its right group. They come best first, with no repeats, and no better one is left out.** You get as many as you asked for, unless fewer fit.
- **A name that's typed exactly as it was registered is the first,** unless you asked for none.

A forged file that loads can hold addresses that nobody added, but the other rules above still hold for it.

The proofs stop in these places, and the next section says how most of them are tested:
- **That the other calls finish.** Adding, packing, saving, loading, listing apartments, offering houses and suggesting names aren't proved to finish without a panic. Nor is it proved that a saved register loads, or that a damaged one is refused.
- **Reading what was typed.** It isn't proved that `Number.parse` reads the right number from plain digits and a letter. Nothing is proved about how a plain form is made, with its apostrophes dropped or read as spaces. The groups and the order of suggestions are proved for whatever plain forms are made.
- **An empty answer or none.** It isn't proved that a house with no apartments gives an empty list while a missing house gives none. The same goes for `closest`, with an empty side and a missing street.
- **Which address gets which serial number.** Their order, by town, street and side, isn't proved.
- **How short or small things are.** It isn't proved that a short list uses ranges wherever it can, or that a street is packed in the fewest bits.
- **Stet's own libraries.** The proofs rely on their claims, such as those of sorting and of the binary format.

Your own claims can rely on these rules, as those in slow/importer.sh do. Your program then repeats the proofs that it needs, which takes a few minutes the first time, and may need `stet prove --thorough`. To prove that a function of yours that calls `has`, `serial_of` or `address_at` can't panic, put `claim never panics` on it. Don't use `must not panic` on its module, which ignores their claims and so refuses the calls.

## What's only tested
- **`closest` tells a side that has no houses from no street.** Generated registers are compared with a plain list, which checks all their offers too.
- **Plain forms are made by the steps in NOTES.md.** They're compared with a version that takes one step at a time, for each character up to U+FFFF and for generated texts, with apostrophes both dropped and read as spaces, though both use Stet's own case folding and NFD. The suggestions from generated registers are compared with a plain list too.
- **Invisible marks and full-width twins never change a plain form.** Generated names and typed texts are disguised with them, and have to match as before.
- **Suggestions take under 10 ms in the nation of 30 million, and under 200 ms in a town of 100,000 streets,** even with 10,000 characters pasted. test/typing.sh times them in an optimized build, and gives a call up to ten tries in case the machine is busy. Its towns have French, Vietnamese, Greek, Cyrillic and other accented names. In all but the French one, a first word or an empty text also has to take less than twice as long as it does in ASCII.
- **Serial numbers come in the order that's promised,** and `apartments` tells a house that has none from no house. They're compared with the same list.
- **A short list has one range for each regular floor, and joins those that run straight on.** It's compared with a plain version, for generated registers and for each choice of 12 apartments where two floors meet.
- **The short list of a million apartments takes under a second.** test/towers.stet times four such buildings, and gives a call up to ten tries.
- **A long name is read just a few times, however many streets share it.** test/long_names.stet times packing, saving, loading and suggesting with long towns and long streets. It also loads a town of 100,000 streets whose name is a million bytes, in under a second.
- **A register can be packed, saved and loaded.** Registers of every shape are, up to the highest numbers, and test/nation.stet checks each of 30 million addresses, and a near miss beside each.
- **The made-up nation of 30 million takes under 8 bits an address,** both saved and loaded. test/nation.stet measures it, and test/typing.sh does so again after suggesting.
- **Files don't change.** Generated registers are saved as the bytes that the first version wrote, in whatever order they're added, and one of its files is loaded.
- **The mix is the cheapest.** It's compared with every possible plan for short rows, and with a slow search for the bits of long streets.
- **Damage is refused.** The checksum, which misses about one random change in four billion, and the consistency of every table are checked on each load. The tests flip every bit of two sample files, with and without mending the checksum, and one of those has streets that are too large for 32-bit words. test/forgeries.stet does the same for 800 bits of a file that's loaded on several cores.
