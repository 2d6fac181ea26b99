# Notes

## Open questions
- The spec doesn't say what a plus-or-minus amount means. Each is taken as a standard uncertainty, and different readings as independent. A tolerance or a 95% interval has to be converted by the person who writes it.
- The spec doesn't say which result decides the measurement that's most worth improving. The report names one for every result, and leads with the one for the last result that has any uncertainty.
- The spec doesn't mention units. They're carried through formulas and never converted, so adding grams to milligrams is refused.

## Rules that must always hold
1. A reading subtracted from itself gives exactly zero, with no uncertainty.
2. A reading is one source of doubt, however many formulas it passes through on its way to a result.
3. A value and its uncertainty are always printed to the same decimal place.
4. Rounding for display never feeds into a later calculation.
5. The measurement that I'm told to improve is the one that contributes most to the result's doubt.
6. A line that can't be worked out says why, and neither it nor anything that uses it shows a number.
7. What I wrote is never lost or overwritten without my being asked.
