# Reviews

## 2027-01-08, at 8189dde
**No bug was found.**

### What was tried
All of it went through an optimized caller that isn't committed.
- **Every call, against a model written in Python from NOTES.md.** There were 1,500 random registers with 4 million addresses between them, asked before and after saving. They had empty, long and non-Latin names, all 26 letters, numbers up to the highest, streets of both loaded forms, irregular floors, many ties, and counts from 0 to 2^56. Every answer agreed, and shuffling or repeating the addresses never changed the saved bytes.
- **Typed text.** The plain form of each character in Unicode 14 agreed with Python's. `Number.parse` was right for 26 edge cases, such as signs, odd spaces and overflow.
- **Bad files.** 120 files were refused when cut at any length, doubled or added to. Of 360,000 forgeries with a mended checksum, 41,016 loaded. None panicked or contradicted itself in its first 300 addresses.
- **Size.** Twelve made-up nations of 30 million took 3.9 bits an address saved and 7.3 loaded. A process that loads one holds 74 MB at first, and 30 MB five seconds later. A register of 2.3 billion addresses saved, loaded and gave the right last serial number.
- **Time.** Short lists of a million apartments took at most 77 ms, and a million pasted characters at most 250 ms. Half a million towns, and a million addresses that alternate backward between two streets, each packed in under a second.
- **Read but not tried:** that the planner's mix is the cheapest.

### For the owner to decide
README.md or NOTES.md names each of these gaps, and each could hurt a user.
1. **An old serial number silently means another home in a new edition.** With houses 2 and 4, serial number 1 is house 4. Add house 0, and it's house 2. A register has no edition mark for a form to store and compare. Should it?
2. **A tampered file is believed.** With "Mill" changed to "Hill" and the checksum mended, a file loads and accepts 2 Hill Lane. Should files be signed, or is that left to whoever delivers them?
3. **Two spellings that look the same are two streets.** Add 1 Mühlweg with ü as one character, and 3 Mühlweg with a u and an accent. Then 3 is refused under the first spelling, and "muhlweg" suggests two names that nobody can tell apart. Should adding refuse or merge them?
4. **Some real addresses can't be stored,** such as "12½", "12-14" and "Flat A", so a form would refuse the people who live there.
5. **Some regular towers get no short list to speak of.** 30 floors of 12 odd-numbered doors give all 360 numbers, in 2,050 characters. This is the open question in NOTES.md, where the program departs from the ticket so as not to list apartments that aren't there.
6. **A common way of typing a name may suggest nothing.** St John's Road isn't suggested for "Saint Johns Road" or "St Jhons Rd".
7. **The 200 ms for suggestions has little to spare with long names.** A town of 100,000 streets took up to 58 ms with short English names, and up to 130 ms with Cyrillic ones of about 75 characters. The last ticket saw 240 ms on a slower machine, which didn't happen here. The test times just one French name.

Also, README.md's example prints "Did you mean one of []?" if its register is changed so that the typed side has no houses. The demo form has a message for that case, but it's the example that people will copy.
