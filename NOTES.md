# Notes

## Open questions
None.

## Rules that must always hold
1. A reading subtracted from itself gives exactly zero, with no uncertainty. So does a result that's converted and converted back, less the original.
2. A reading is one source of doubt, however many formulas it passes through on its way to a result. So is a series, which never counts as exact because its repeats happened to agree.
3. A value and its uncertainty are always printed to the same decimal place.
4. Rounding for display never feeds into a later calculation.
5. The measurement that I'm told to improve is the one that contributes most to the result's doubt.
6. A line that can't be worked out says why, and neither it nor anything that uses it shows a number, on the screen or in the report.
7. What I wrote is never lost or overwritten without my being asked, except in the report. No letter or paste ever overwrites someone's changes or discards mine.
8. A number's unit is never guessed where I may have meant another. A bare number other than zero is never silently counted as so many percent, ppm or ppb, one made from pi is never silently joined with degrees, and scatter that I measured without a unit is never silently given one.
9. A percentage that I copy from the screen or the report is read back as that percentage, or refused.
10. A verdict says PASS only if the value and its whole expanded uncertainty are within the limit, judged before any rounding for display. The uncertainty may pass it by a part in a billion of itself, which counts as equal.
11. Converting changes only the unit. The readings behind a result, their shares and a verdict's word stay the same.
12. A line that lacks only a proper name to be a verdict is never passed over in silence.
13. A result loses the `(?)` of something that it uses only where that truly drops out.

## Other rules
### Lines and names
- A name is one word of letters, digits and underscores, and its case matters. Only a line's first `=` counts, so `empty pan = 1 ± 2` and `Run at T=20: m = 5 ± 1` are notes.
- Before a line's name, a `#` begins a remark if it starts the line or stands alone. So `Trial #2: m = 5 ± 1` is a reading, and `Trial # 2: m = 5 ± 1` is a note. In a line with no name, any other `#` is tried both as a remark's start and as part of the words, and either can get it refused as a verdict.
- A verdict that's refused for want of a name defines nothing, so it spoils no other line. A name that's defined a second time can't be used from there on.
- `within` is only a keyword between a whole formula and a limit, and `sd` only before a `(`.

### Readings
- A plus-or-minus amount can't be inside a formula, since a reading needs a name for the report to give.
- `rel` needs no space before it, so `2 ± 0.1%rel` is relative. `%rel` is a unit only after brackets or if the value has it too, and it's then printed in brackets as `%` is.
- A tab after a comma in a series counts as a space. A tag may have spaces in it, as in `(k = 2)`, and its case matters.
- A unit after brackets is the value's too, so `(5 g ± 1) mg` is refused.

### Units
- A unit has no spaces, and comes only after a reading, a constant, a d, a limit or `in`. It's refused if `pi` is one of its symbols, or `π` is anywhere in it. So `2πr` is refused, but `2pir` is a constant, as `2 pint` is.
- In a sum, even `ug` and `µg` are different units. The reason for refusing a sum suggests `in` if one of its two units converts to the other.
- Each argument of a mean counts by itself, so `mean(1, -1, drift)` is refused if drift is in ppm, and so is `mean(x, -x, mass)` if x is a reading with no unit. A value whose only doubt is hidden by a flat spot, such as the cosine of 0 ± 1, counts as a bare number.
- Pi and the `sd` of a series with no unit count as having gone into a number even where they cancel, are zero or pass through a function. So `pi / pi`, `0 * pi` and `sin(pi / 6)` are refused beside degrees, and `0 * sd(nu)` and `sd(nu) / sd(nu)` take no unit. The sine of an angle in degrees has no pi in it, and nor does a `pi` that I define myself.
- `in` comes last, so the 100 in `loads - 100 in mg` is in the unit of loads. It can't follow a reading or a constant that has a unit, so `5 g in mg` is refused.
- A limit with no unit takes the unit after `in` even if the limit is a name or that unit is compound. A ratio's limit has to be in the unit that's shown, so `creep in ppb within 5 ppm` is refused.
- An angle is in radians unless its unit is `deg` or `°`, and one beyond a billion radians is refused. `exp`, `ln`, `log10` and exponents need plain numbers.

### Digits, slopes and marks
- Whole powers and a series' mean are exact to 77 digits, as sums are, and converting keeps even more. A series' s keeps at least 19 digits if it isn't a fraction. `pi` keeps about 15, and so does what goes into a root, a logarithm or an angle, so the logarithm of a number very near 1 has fewer.
- Effects keep about 30 digits through sums, products, quotients and whole powers, so they can cancel a part at a time.
- A value, a limit or a reading's effect that's outside about 1e-300 to 1e300 is refused, unless it's zero, even if only a conversion takes it there.
- Where a formula has no slope, as with `sqrt` or `abs` of 0 ± 1, it's refused.
- Slopes that cancel are judged on a line's whole formula, so `p * (1 - p) + p` at 0.5 isn't marked `(?)`. If v is a line that's marked already, `v + p` and `v - v` are. A flat part is judged as soon as it meets a zero with doubt in a product or a quotient, so `p * (1 - p) * e + p` is marked if e is 0 ± 1.

### The screen, the report and the file
- An uncertainty is shown to two significant digits, and ties round away from zero. So is a series' s, as in `s = 1.4e-7 g` or `s = 0 g`. A value with no uncertainty is shown to at most 15, as in `2.5 ± 0.0`. Very large or small numbers share an exponent, as in `(6.022 ± 0.012)e23`.
- A reading's value and uncertainty only get a row of their own if it's a series or has a tag, and they don't fit beside it.
- A verdict on a flat formula that has no other doubt shows `UNDECIDED (?)`, without numbers. For any verdict or result, the panel and the report have the warning in place of the mark.
- Shading gets stronger at shares of 5%, 20% and 50%. A reading that cancels isn't shaded.
- The report names the measurement that's most worth improving for every result, and lists readings with under 0.5% of it together.
- The report leads with the last result that has any uncertainty, and never with a verdict. Its head only says that no result has an uncertainty to reduce if no result or verdict has one, or a `(?)`.
- If there are verdicts, the head counts all three kinds, and names each that failed or is undecided. A refused verdict only counts as a line that couldn't be worked out.
- The report isn't saved if a link makes it the same file as the notebook.
- A notebook has to be UTF-8. It's saved with LF line endings and no byte-order mark.
