# Notes

## Open questions
None.

## Rules that must always hold
1. An address is accepted just if it was in the register, even in the middle of a run.
2. The serial numbers run from 0 with no gaps, no two addresses share one, and each turns back into
   its own address.
3. A building's full list has all of its own apartments and no others, in rising order. It has a
   short list just if it has a full one. That stands for the same apartments in the same order, and
   is never longer than the full one written with a comma and a space between its numbers.
4. The houses that I'm offered are real and on my side of the street, and none that comes earlier
   in the order of offers (below) was passed over. So if the house that I typed is real, letter and
   all, it's the first.
5. Every name that's suggested to me is registered, in my town if it's a street, so the other calls
   find it. Each comes once and in its right group, and none that comes earlier in README.md's
   order of suggestions was passed over.
6. The invisible marks and full-width twins (below) never change which number is read, or a plain
   form.
7. No other mix of runs, gaps and exceptions would save a street in fewer bits.
8. A damaged copy of the register is refused, and never gives a wrong answer.

## Other rules
### Addresses
- An even number is on one side of its street and an odd number on the other. 0 is a valid number,
  and the highest is 4,294,967,295.
- 12A doesn't imply 12, and an address that's added twice counts once.
- Serial numbers go by town and then street, in the order of their names' bytes. Within a street
  the even side comes first, and each side goes by number, letter and then apartment.

### The closest houses
- The order of offers is:
  1. By how far their digits are from the typed digits, nearest first.
  2. Among those equally far, whether above or below, by how far their letter is from the typed
     letter. No letter counts as 0, A as 1 and Z as 26, and the alphabet doesn't wrap round.
  3. In a tie, the lower digits first, and then the earlier letter.
- A house is offered once, however many apartments it has.

### Short lists
- A range stands for each number without a letter from one end to the other, as 101-104 does, or
  for the letters of one number, as 1A-1C does. A floor of just 7, 7A and 7B is 7-7B.
- In any other floor, each piece is the longest run of neighbours in the full list that's like
  101-104 or 1A-1C. So it's "1A-1B, 2A-2B", and "1-2, 2A, 3-4".
- Two ranges without letters become one where the first runs straight on into the second, as 99
  does into 100. But 98, 99, 100 and 100A are "98-99, 100-100A".

### Typed text
- Reading a number and making a plain form have the same first step:
  - Drop the invisible marks U+00AD, U+061C, U+200B to U+200F, U+202A to U+202D, U+2060, U+2066 to
    U+2069 and U+FEFF, wherever they are. U+202E isn't one, so a number that has it is refused.
  - Read each full-width character, U+FF01 to U+FF5E, as its ASCII twin, U+0021 to U+007E. So ＇ is
    an apostrophe, also in group 5.
- After that step, a typed number may have a lower-case letter, leading zeros, and spaces of any
  kind, such as no-break ones, around it or before its letter. Its digits have to be 0 to 9.
- A plain form is made by that step and then these:
  1. Fold case by Unicode's full rules, so ß becomes ss.
  2. Take accented letters apart (NFD), and drop U+0300 to U+036F.
  3. Turn ø, ł, đ, ı, æ and œ into o, l, d, i, ae and oe. Drop the apostrophes ' and ’.
  4. Split into words at any of Unicode's white space, full stop, comma or hyphen (-), and join the
     words with one space. No word is empty, so " - " has the same plain form as "".

### Suggestions
- In a slip or a length, a character is a code point of the plain form, and the space between two
  words is one.
- In the order of suggestions, a street has a house even if that has only apartments, and each
  apartment counts as an address.
- A town that isn't registered gives none for its streets, even if zero were asked for.
