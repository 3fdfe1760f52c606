# Notes

## Open questions
None.

## Rules that must always hold
1. An address is accepted only if it was in the register, even in the middle of a run, and every
   address that was in the register is accepted.
2. The serial numbers run from 0 with no gaps, and no two addresses share one.
3. Turning an address into its serial number and back returns the same address.
4. A building's list of apartments, full or short, has all of its own, and no others.
5. The numbers that I'm offered are real, are on my side of the street, and none that comes earlier
   in the order of offers (below) was passed over.
6. If the house that I typed is real, letter and all, it's the first one offered.
7. No other mix of runs, gaps and exceptions would save a street in fewer bits.
8. A damaged copy of the register is refused, and never gives a wrong answer.
9. Every name that's suggested to me is registered, in my town if it's a street, so the other calls
   find it.
10. Each name is suggested once and in its right group, and none that comes earlier in the order of
    suggestions (below) was passed over.
11. I get a short list for just the buildings that have a full one.
12. The short list is in rising order, and is never longer than the full one written out with a comma
    and a space between its numbers.
13. The invisible marks and full-width twins (below) never change which number is read, or a plain
    form.

## Other rules
- An even number is on one side of its street and an odd number on the other. 0 is a valid number,
  and the highest is 4,294,967,295.
- A building and its apartments are separate addresses. If only apartment 1 at number 12 was
  registered, 12 alone is refused, though it's offered as a close number and lists its apartments.
  Likewise, 12A doesn't imply 12.
- Addresses can be added in any order, a repeat counts once, and the same set always saves as the
  same bytes.
- Serial numbers go by town and then street, in the order of their names' bytes. Within a street
  the even side comes first, and each side goes by number, letter and then apartment.
- The closest houses are asked for with the whole house number, and the order of offers is:
  1. By how far their digits are from the typed digits, nearest first.
  2. Among those equally far, whether above or below, by how far their letter is from the typed
     letter. No letter counts as 0, A as 1 and Z as 26, and the alphabet doesn't wrap round.
  3. In a tie, the lower digits first, and then the earlier letter.
- A house is offered once, however many apartments it has. A side with no houses offers nothing, and
  never the other side's.
- A short list has a range for each floor, lowest first, with ", " between them. An apartment's floor
  is its digits divided by 100, rounded down. A range is its lowest apartment, a hyphen and its
  highest, or just the number if it has only one.
  - A range stands for each number without a letter from one end to the other, as 101-104 does, or
    for the letters of one number, as 1A-1C does. A floor of just 7, 7A and 7B is 7-7B.
  - Any other floor is written in pieces, each the longest run of neighbours in the full list that's
    like 101-104 or 1A-1C. So it's "1A-1B, 2A-2B", and "1-2, 2A, 3-4".
  - Two ranges without letters become one where the first runs straight on into the second, as 99
    does into 100. So 98, 99, 100 and 100A are "98-99, 100-100A".
  - It should take under a second for a building of a million apartments.
- "A few bits apiece" covers both the file and the loaded register, and means under 8 bits an
  address for the made-up nation of 30 million, also after suggesting. A smaller one may take more.
- Reading a typed number and making a plain form have the same first step. Group 1 and all the other
  calls don't take it, and compare names byte for byte.
  - Drop the invisible marks U+00AD, U+061C, U+200B to U+200F, U+202A to U+202D, U+2060, U+2066 to
    U+2069 and U+FEFF, wherever they are. U+202E stays, so a number that has one is refused.
  - Read each full-width character, U+FF01 to U+FF5E, as its ASCII twin, U+0021 to U+007E. So ＇ is
    an apostrophe, also in group 5.
- After that step, a typed number may have a lower-case letter, leading zeros, and spaces of any
  kind, such as no-break ones, around it or before its letter. Its digits have to be 0 to 9.
- Suggestions compare names and typed text by their plain forms, made by that step and then these:
  1. Fold case by Unicode's full rules, so ß becomes ss.
  2. Take accented letters apart (NFD), and drop U+0300 to U+036F.
  3. Turn ø, ł, đ, ı, æ and œ into o, l, d, i, ae and oe. Drop the apostrophes ' and ’.
  4. Split into words at any of Unicode's white space, full stop, comma or hyphen (-), and join the
     words with one space. No word is empty, so " - " has the same plain form as "".
- A slip is one character added, dropped or changed, or two neighbours swapped. A name is in the
  first group that fits it, and isn't suggested if none does:
  1. It's the typed text, byte for byte.
  2. Its plain form is the typed one.
  3. Its plain form starts with the typed one.
  4. Its plain form is one slip from the typed one.
  5. Each typed word shortens a different word of the name, in order, perhaps skipping words. To
     shorten a word, keep its first character and drop any or none of the rest. A name also fits if
     it would with each of its apostrophes read as a space. The typed text is read as usual.
  6. Some start of its plain form is one slip from the typed one.
- Groups 4 and 6 need a typed plain form of at least four characters. A character is a code point
  of the plain form, and the space between two words is one.
- The order of suggestions is by group, and within a group:
  1. If a house was given, streets that have it come first. A building with only apartments counts.
  2. In group 5 alone, shorter plain forms come first. An apostrophe adds nothing to their length.
  3. Then the town or street with more addresses, apartments included.
  4. Then by the name's bytes.
- Two names with the same plain form are both suggested. No match gives an empty list. A town that
  isn't registered, byte for byte, gives none for its streets, even if zero were asked for.
- A call for suggestions expands no run. It should take under 10 ms in the made-up nation of 30
  million, and under 200 ms in a town of 100,000 streets, even with 10,000 characters pasted in.
  Vietnamese names of about 30 characters should leave plenty of room in that. All the time limits
  are for a native build.
- A long name that many streets share doesn't slow packing, saving, loading or suggesting. A town of
  100,000 streets whose name is a million bytes should load in under a second.
