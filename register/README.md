# A map of the code
All of this folder is private to the package. Callers use ../addresses.stet, whose methods hand their work to the functions below.

## Where each job begins
| Job | Start at | It goes on through |
|-|-|-|
| Adding | `Intake.add` in packing/adding/intake.stet | sketch.stet, rows.stet, log.stet and visits.stet, which keep each street compact as it comes |
| Packing what was added | `pack` in packing/adding/packer.stet | planner.stet, which finds the cheapest mix for each street |
| Saving and loading | `write` and `read` in packing/saving/file.stet | tables.stet, which checks all that it loads |
| Looking up | packing/looking_up/lookups.stet | `Streets.find` in packing/streets.stet, and offers.stet for the closest houses |
| Writing a short list | `text_of` in short_lists.stet | |
| Suggesting | `towns` and `streets_in` in suggesting/suggestions.stet | groups.stet, and then plain_forms.stet |
| Reading a typed number | `Number.parse` in numbers.stet | disguises.stet, which plain forms use too |

## How it's packed
The files directly in packing/ are the formats that those jobs share.

- **Buildings.** A *layout* is a building's doors, as runs such as 101 to 104 (layouts.stet). A *plot* is all that stands at one number, such as 12, 12A and 12B, and a *unit* is one address on it (plots.stet). Each kind of layout and plot is stored once for the nation. Most are regular enough to be searched by arithmetic (grids.stet and shapes.stet).
- **A street** is its even side and then its odd side (sides.stet). It's stored as *runs* of one kind of plot, *gaps* where a run has nothing, and *exceptions* where it has another kind. Each of those is a *mark*, and has a running total of the addresses before it, so a serial number takes a short search and a multiplication. A *plan* is a street's marks (marks.stet).
- **A street has two forms.** A file has the smallest (runs.stet, with runs_writing.stet and runs_loading.stet). In memory each mark takes one 32-bit word, so that a search compares 16 at once (words.stet). A street that's too large for that keeps its saved form, and is slower to search.
- **Names.** Each name is stored once (names.stet), and the directory says which town and name each street has (directory.stet). They're hashed by street_names.stet and hasher.stet.
- **A loaded register** (streets.stet) has one *record* for each street (records.stet). That lies with others whose names hash alike (buckets.stet), so a lookup waits for memory about once.
- **Tools.** bits.stet packs columns of numbers, ids.stet numbers the keys of a set, and shares.stet gives each core a *share* of the streets.

## Reading the proofs
Start with packing/looking_up/listing.stet, which says what a register would hold if every street were *expanded* into a plot for each position. It builds on packing/tallies.stet and packing/order.stet. The lookups are proved to agree with it, given the claims on `Streets`, which packing and loading both establish.

The exact meaning of a short list's range is `Range.codes` in short_lists.stet, and that of "nearer" is `comes_before` in offers.stet. The groups of suggestions are in suggesting/group_rules.stet, and their order is in suggesting/suggestion_rules.stet.

Most lemmas are in the proofs/ folder beside their module, and `stet doc FILE --code` prints a file without its proofs.

## Why the folders nest
A function that has a `proved require` is `internal`, and addresses.stet reaches it through one that has none. If it were `pub`, each program that imports the package would have to repeat its proofs. An `internal` name can only be used in its own folder and those below. So the jobs that use the formats are inside packing/, and offers.stet, which the formats call, is above it.
