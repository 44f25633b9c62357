# Notes

## Open questions
- **May a number be wider than an Int?** SPEC.md says that planes are added when a result needs
  them, and gives no widest number. Numbers go in and come out as Ints, so a vector grows to 64
  planes. A sum or difference of two vectors that needs a 65th fails with `Overflow`.
- **What is the median of an even number of values?** We return the lower of the two in the middle,
  so that it's an integer and one of the values. `nth_smallest` gives the other.
- **Should a sum give back the memory of planes that it didn't need?** Today a result of `plus` or
  `minus` may keep room for two, which is 250 KB for a million numbers. Giving it back made those
  calls about 70% slower on the catalog load, so we kept the speed.

## Rules that must always hold
1. I read back exactly the numbers that I stored, and changing one leaves the others alone.
2. A comparison picks exactly the positions where it's true of the signed numbers.
3. A combined mask has exactly the positions that I asked for, and never one past the end.
4. A sum or a median is exact, and is of the positions in my mask alone.
5. Adding or subtracting vectors gives the ordinary answer at every position, and never wraps around.
6. A top selection has as many positions as I asked for, or all that my mask has if that's fewer. None
   that's left out beats one that's chosen, and a tie goes to the lower position.
7. A vector never keeps a top plane that only repeats the sign.
8. Two vectors, or two masks, are equal just if they hold the same, however they were made.
9. A call that keeps README.md's rules on sizes, counts and positions never panics.
