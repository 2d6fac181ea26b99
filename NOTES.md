# Notes

## Open questions
- Should a formula that's flat only because its slopes cancel have a warning? With x = 1 ± 0.1, `x * (2 - x)` shows `1 ± 0` with no `(?)`, although it does vary with x. Slopes alone can't tell it from `x / x`, so a warning would need second derivatives.
- Should other parts of a whole, such as `ppt`, `wt%` or `percent`, be refused beside a bare number too? Only `%`, `ppm` and `ppb` were asked for, so the rest are units like any other, and `1 + x` counts the 1 in that unit.

## Rules that must always hold
1. A reading subtracted from itself gives exactly zero, with no uncertainty.
2. A reading is one source of doubt, however many formulas it passes through on its way to a result.
3. A value and its uncertainty are always printed to the same decimal place.
4. Rounding for display never feeds into a later calculation.
5. The measurement that I'm told to improve is the one that contributes most to the result's doubt.
6. A line that can't be worked out says why, and neither it nor anything that uses it shows a number, on the screen or in the report.
7. What I wrote is never lost or overwritten without my being asked.
8. A bare number other than zero is never silently counted as so many percent, ppm or ppb.

## Other rules
- The report names the measurement that's most worth improving for every result, and leads with the last result that has any uncertainty.
- An uncertainty is shown to two significant digits, and ties round away from zero. A value with no uncertainty is shown to at most 15, as in `2.5 ± 0.0`.
- Very large or small numbers share an exponent, as in `(6.022 ± 0.012)e23`. One outside about 1e-300 to 1e300 is refused, unless it's zero.
- Sums, products, quotients and whole powers of values are exact to 77 digits. Roots, logarithms, angles and `pi` keep about 15, both of what goes in and of what comes out. So the logarithm of a number very near 1 has fewer.
- When a reading's effects on the two sides of a sum cancel to within a part in 10^13, they count as having canceled exactly. Effects keep about 30 digits through sums, products, quotients and powers, so they can also cancel a part at a time.
- A name is one word of letters, digits and underscores, and its case matters. A line such as `empty pan = 1 ± 2` is a note.
- Before a line's name, a `#` begins a remark if it starts the line or stands alone. So `Trial #2: m = 5 ± 1` is a reading, and `Trial # 2: m = 5 ± 1` is a note.
- A name is defined once. A second definition is a problem, and so is any use of the name after that.
- A plus-or-minus amount can't be inside a formula, since a reading needs a name for the report to give.
- A unit has no spaces, and comes only after a reading or a constant. So `y = 2 x` is a constant whose unit is x, and not a product.
- A bare number in a sum takes the other side's unit if that's a single symbol, as in `mass - 100`, but only zero takes `%`, `ppm` or `ppb`. Any other sum of different units is refused, even of grams and milligrams.
- Each argument of a mean counts by itself, so `mean(1, -1, drift)` is refused if drift is in ppm, and so is `mean(x, -x, mass)` if x is a reading with no unit. A value whose only doubt is hidden by a flat spot, such as the cosine of 0 ± 1, counts as a bare number.
- An angle is in radians unless its unit is `deg` or `°`, and one beyond a billion radians is refused. `exp`, `ln`, `log10` and exponents need plain numbers.
- Where a formula has no slope, as with `sqrt` or `abs` of 0 ± 1, it's refused. Where one of its operations is flat, as with the square of 0 ± 1, the result is marked `(?)` and has a warning.
- Readings that tie as most worth improving are all named, or three of them and a count. The report lists readings with under 0.5% of a result together.
- Shading gets stronger at shares of 5%, 20% and 50%. A reading that cancels isn't shaded.
- A notebook has to be UTF-8. It's saved with LF line endings and no byte-order mark.
- If something else has changed the file, saving asks whether to overwrite it or to save a copy. The report is replaced without asking, unless a link makes it the same file as the notebook. It then isn't saved.
- Ctrl-C asks as Ctrl-Q does. After a second Ctrl-C, a signal or a lost terminal, unsaved work goes to a new file, FILE.unsaved-N, or is printed if that fails.
