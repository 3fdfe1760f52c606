# Reviews

The owner has settled the questions in both reviews below. Each was either mended, or is now among README.md's limits.

## 2027-01-08, at 8189dde
**No bug was found.**

### What was tried
All of it went through an optimized caller that isn't committed.
- **Every call, against a model written in Python from NOTES.md.** There were 1,500 random registers with 4 million addresses between them, asked before and after saving. They had empty, long and non-Latin names, all 26 letters, numbers up to the highest, streets of both loaded forms, irregular floors, many ties, and counts from 0 to 2^56. Every answer agreed, and shuffling or repeating the addresses never changed the saved bytes.
- **Typed text.** The plain form of each character in Unicode 14 agreed with Python's. `Number.parse` was right for 26 edge cases, such as signs, odd spaces and overflow.
- **Bad files.** 120 files were refused when cut at any length, doubled or added to. Of 360,000 forgeries with a mended checksum, 41,016 loaded. None panicked or contradicted itself in its first 300 addresses.
- **Size.** Twelve made-up nations of 30 million took 3.9 bits an address saved and 7.3 loaded. A process that loads one holds 74 MB at first, and 30 MB five seconds later. A register of 2.3 billion addresses saved, loaded and gave the right last serial number.
- **Time.** Short lists of a million apartments took at most 77 ms, and a million pasted characters at most 250 ms. Half a million towns, and a million addresses that alternate backward between two streets, each packed in under a second.
- **Read but not tried:** that the planner's mix is the cheapest.

### For the owner to decide
README.md or NOTES.md names each of these gaps, and each could hurt a user.
1. **An old serial number silently means another home in a new edition.** With houses 2 and 4, serial number 1 is house 4. Add house 0, and it's house 2. A register has no edition mark for a form to store and compare. Should it?
2. **A tampered file is believed.** With "Mill" changed to "Hill" and the checksum mended, a file loads and accepts 2 Hill Lane. Should files be signed, or is that left to whoever delivers them?
3. **Two spellings that look the same are two streets.** Add 1 Mühlweg with ü as one character, and 3 Mühlweg with a u and an accent. Then 3 is refused under the first spelling, and "muhlweg" suggests two names that nobody can tell apart. Should adding refuse or merge them?
4. **Some real addresses can't be stored,** such as "12½", "12-14" and "Flat A", so a form would refuse the people who live there.
5. **Some regular towers get no short list to speak of.** 30 floors of 12 odd-numbered doors give all 360 numbers, in 2,050 characters. This is the open question in NOTES.md, where the program departs from the ticket so as not to list apartments that aren't there.
6. **A common way of typing a name may suggest nothing.** St John's Road isn't suggested for "Saint Johns Road" or "St Jhons Rd".
7. **The 200 ms for suggestions has little to spare with long names.** A town of 100,000 streets took up to 58 ms with short English names, and up to 130 ms with Cyrillic ones of about 75 characters. The last ticket saw 240 ms on a slower machine, which didn't happen here. The test times just one French name.

Also, README.md's example prints "Did you mean one of []?" if its register is changed so that the typed side has no houses. The demo form has a message for that case, but it's the example that people will copy.

## 2027-01-08, at 8f1457d
**No bug was found.** This review looked where the one above didn't, and that one's gaps still stand.

### What was tried
All of it went through callers that aren't committed.
- **The cheapest mix.** For 10,783 random streets, the saved bits were exactly the fewest that a plot-by-plot search in Python found.
- **JavaScript and Wasm.** Both packed the nation of 30 million into a file with the native build's checksum, and gave the same answers for 30,000 of its addresses. The tests pass as Wasm. As JavaScript, the one-bit forgery test ran out of time, and no other failed.
- **Importers.** README.md's example was released from a new project, and slow/importer.sh passed. An importer loaded the first version's file, both at run time and into a constant.
- **Repeats, and several callers.** One builder was finished and added to for six editions, and lost nothing. Sixteen tasks got the same answers, from one register or from copies that they loaded. Loads that were stopped by a time or memory limit didn't spoil the next.
- **Order and shape.** The nation gave the same checksum when added backward, by house number, at random or on one core. Fifteen registers were made to strain hashing, sorting or size, such as 2 million different layouts, names that differ only in the middle, and a street of 40 million that saves as 310 MB. Each loaded, and 200,000 of its serial numbers came back. The slowest took 12 s to build, save and load.
- **Text.** The plain forms of 300,000 strings of stacked accents, cased letters and separators agreed with Python's. Twelve new kinds of pasted text took under 4 ms in the nation. Towns of 100,000 streets in eight languages took at most 126 ms.
- **The rest.** The demo form handled odd arguments, `made_up` gave exact counts with extreme seeds, and the benchmark's sizes and times were no worse than README.md's.

### For the owner to decide
1. **Built as JavaScript, suggestions miss both time limits in NOTES.md.** `suggest_towns("a")` took 23 ms in the nation, against a limit of 10. "mill" took 290 to 340 ms in a town of 100,000 streets, against 200. Loading the nation took over 3 s. As Wasm those were 2 ms, 35 ms and 0.3 s. It isn't counted as a bug, since nothing promises a JavaScript build, but a form is likely to run in a browser. Should README.md tell people to use Wasm?
2. **A small file can cost a form a lot.** README.md warns of this for forgeries, and a `Builder` can make such files too. One of 361 bytes, with a building of 100 million apartments, took 1.6 GB to give the short list "1-100000000". One of 2.7 MB, with 100,000 streets in a town whose name is a million bytes, took 6 s to load on four cores. Should loading take limits?
3. **The plain form's steps leave some fair typing with no suggestion.** "Alsace" doesn't find Rue d'Alsace, since dropping the apostrophe joins the words. "銀座1" doesn't find 銀座１丁目, whose digit is full-width. "Mill Ln" finds nothing if an invisible U+200E was pasted before it. `Number.parse` likewise refuses "１２", and "12" with that mark after it. Should those be folded too?

Also, README.md says that adding is "several times slower" unless each street's addresses come together. For the nation in random order, adding and packing took 7.6 s, which is over ten times as long.
