# Notes

## Rules that must always hold
1. I read back exactly the numbers that I stored, and changing one leaves the others alone.
2. A comparison picks exactly the positions where it's true of the signed numbers.
3. A combined mask has exactly the positions that I asked for, and never one past the end.
4. A sum or a median is exact, and is of the positions in my mask alone.
5. A selection of the largest or the smallest, as a mask or as a list, has as many of my mask's
   positions as I asked for, or all of them if that's fewer. It has no others, and none twice. None
   that's left out beats one that's chosen, and a tie goes to the lower position in either direction.
   A list goes from the best by that same rule, so for the same vector, mask and direction, a shorter
   list is always the start of a longer one.
6. Adding, subtracting and scoring give the ordinary answer at every position. They never wrap
   around, and fail only if a final number doesn't fit in an Int. A score is the exact total, divided
   and rounded down once, whatever the order of its terms.
7. Bounds move a number only if it's outside them, and then to the nearer one.
8. A choice has the first vector's number at my mask's positions, and the second's everywhere else.
9. A vector that a call makes is an ordinary one, which works in every other call, and the call's
   inputs are left alone.
10. A vector never keeps a top plane that only repeats the sign.
11. Two vectors, or two masks, are equal just if they hold the same, however they were made.
12. A call that keeps README.md's rules on sizes, counts, positions, divisors and bounds never panics.
13. A program that imports the package builds for development too, and gives the same answers there.
