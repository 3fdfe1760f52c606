# Notes

## Open questions
- Does "under 8 bits" have to hold for a small made-up nation too? For now it means the nation of 30
  million, which takes 7.3 bits an address once loaded. One of 10 million takes 7.6, one of 3 million
  8.1 and one of a million 8.6. All their files take under 5.

## Rules that must always hold
1. An address is accepted only if it was in the register, even in the middle of a run, and every
   address that was in the register is accepted.
2. The serial numbers run from 0 with no gaps, and no two addresses share one.
3. Turning an address into its serial number and back returns the same address.
4. A building's list of apartments has all of its own, and no others.
5. The numbers that I'm offered are real, are on my side of the street, and none that comes earlier
   in the order of offers (below) was passed over.
6. If the house that I typed is real, letter and all, it's the first one offered.
7. No other mix of runs, gaps and exceptions would save a street in fewer bits.
8. A damaged copy of the register is refused, and never gives a wrong answer.

## Other rules
- An even number is on one side of its street and an odd number on the other. 0 is a valid number,
  and the highest is 4,294,967,295.
- A building and its apartments are separate addresses. If only apartment 1 at number 12 was
  registered, 12 alone is refused, though it's offered as a close number and lists its apartments.
  Likewise, 12A doesn't imply 12.
- Addresses can be added in any order, a repeat counts once, and the same set always saves as the
  same bytes.
- Serial numbers go by town and then street, in the order of their names' bytes. Within a street
  the even side comes first, and each side goes by number, letter and then apartment.
- The closest houses are asked for with the whole house number, and the order of offers is:
  1. By how far their digits are from the typed digits, nearest first.
  2. Among those equally far, whether above or below, by how far their letter is from the typed
     letter. No letter counts as 0, A as 1 and Z as 26, and the alphabet doesn't wrap round.
  3. In a tie, the lower digits first, and then the earlier letter.
- A house is offered once, however many apartments it has. A side with no houses offers nothing, and
  never the other side's.
- "A few bits apiece" covers both the file and the loaded register, and means under 8 bits an
  address for the made-up nation of 30 million.
- A typed number may have a lower-case letter, leading zeros, and spaces of any kind, such as
  no-break ones, around it or before its letter. Its digits have to be 0 to 9.
