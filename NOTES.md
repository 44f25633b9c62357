# Notes

## Rules that must always hold
1. I read back exactly the numbers that I stored, and changing one leaves the others alone.
2. A comparison picks exactly the positions where it's true of the signed numbers.
3. A combined mask has exactly the positions that I asked for, and never one past the end.
4. A sum or a median is exact, and is of the positions in my mask alone.
5. Adding or subtracting vectors gives the ordinary answer at every position, and never wraps around.
6. A top selection has as many positions as I asked for, or all that my mask has if that's fewer. None
   that's left out beats one that's chosen, and a tie goes to the lower position. That goes for
   the largest or the smallest, as a mask or as a list.
7. A vector never keeps a top plane that only repeats the sign.
8. Two vectors, or two masks, are equal just if they hold the same, however they were made.
9. A call that keeps README.md's rules on sizes, counts, positions, divisors and bounds never panics.
10. A score is the exact total, divided and rounded down once, whatever the order of its terms. It
    never wraps around, and fails only if a final number doesn't fit in an Int.
11. Bounds move a number only if it's outside them, and then to the nearer one.
12. A choice has the first vector's number at my mask's positions, and the second's everywhere else.
13. Every result is an ordinary vector, which works in every other call, and its inputs are left alone.
14. A list is in order of its numbers, in the direction that I asked for. In either direction, equal
    numbers go from the lower position.
15. A list has only positions of my mask, and none of them twice.
16. For the same vector, mask and direction, a shorter list is always the start of a longer one.
17. A program that imports the package builds for development too, and gives the same answers there.
