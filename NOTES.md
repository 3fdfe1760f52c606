# Notes

## Open questions
SPEC.md leaves these open, so they are guesses for the owner to confirm.
- Is a house or an apartment always a number with at most one letter from A to Z, such as 12 or 12B?
  For now it is, so "12½", "12-14" and "Flat A" can't be stored.
- Should "high st" find "High Street"? For now a town and a street have to be spelled exactly as
  they were registered, since two spellings might be two streets. That even goes for two that look
  the same, such as "Mühlweg" with the ü as one character, and as a u and then an accent.
- Will a form ever load a file from someone that it doesn't trust? For now it mustn't, so a file has
  no signature and no limits. A forged one of 400 bytes can give a building four billion apartments,
  which would take 64 GB to list, and one of 3 MB with a huge town name takes 10 seconds to load.
  The alternative is a signature, or limits on a building's size and a name's length.
- Should the closest numbers take account of a letter? For now they go by the digits alone. On a
  street with 12 to 12D, someone who types 12E is offered 12, 12A and 12B, and not 12D.
- Should a building be offered if only its apartments are registered? For now it is, so a form that
  refuses 4 may then offer 4, unless it asks for the apartments first, as the demo does.
- Does a serial number have to survive a new edition of the register? For now it doesn't. Serial
  numbers have no gaps, so adding or removing an address moves all those after it.
- Does "a few bits apiece" cover a loaded register, or just its file? For now it covers both, and
  means under 8 bits for the made-up nation. The file takes 3.9, and a loaded register takes 7.3 so
  that it can answer twice as fast.

## Rules that must always hold
1. An address is accepted only if it was in the register, even in the middle of a run, and every
   address that was in the register is accepted.
2. The serial numbers run from 0 with no gaps, and no two addresses share one.
3. Turning an address into its serial number and back returns the same address.
4. A building's list of apartments has all of its own, and no others.
5. The numbers that I'm offered are real, are on my side of the street, and none that's closer was
   passed over.
6. No other mix of runs, gaps and exceptions would save a street in fewer bits.
7. A damaged copy of the register is refused, and never gives a wrong answer.

## Other rules
- An even number is on one side of its street and an odd number on the other. 0 is a valid number,
  and the highest is 4,294,967,295.
- A building and its apartments are separate addresses. If only apartment 1 at number 12 was
  registered, 12 alone is refused, though it's offered as a close number and lists its apartments.
  Likewise, 12A doesn't imply 12.
- Addresses can be added in any order, a repeat counts once, and the same set always saves as the
  same bytes.
- Serial numbers go by town and then street, in the order of their names' bytes. Within a street
  the even side comes first, and each side goes by number, letter and then apartment.
- A number that's real is its own closest. In a tie the lower number is offered first, and 12 comes
  before 12A. A side with no houses offers nothing, and never the other side's.
- A typed number may have a lower-case letter, leading zeros, and spaces of any kind, such as
  no-break ones, around it or before its letter. Its digits have to be 0 to 9.
