# Reviews

## 2027-01-09, at 568a509
**No bug found.**

### What was tried
All of it was in the built program, on a terminal.
- 11,622 drawn results and verdicts, on series and tagged readings in mixed mass units, converted to masses and ratios, with limits 1% of U from each boundary. All matched a separate model in value, uncertainty, k and word, and the results in what to improve.
- 192,000 drawn lines with extreme numbers, odd units and stray characters, and 60,000 drawn keys and pastes in windows down to one cell. Nothing panicked or hung.
- A notebook that's changed, emptied or deleted while open, reached by a link, or in a missing folder, and control characters, a 3 MB paste, four signals and a lost terminal. No unsaved work was lost.
- A series of 300,000 values and a sum of 20,000 readings each take about a second or less. A running total takes about 0.05 s a key at 2,500 steps, and 0.6 s at 10,000.

### For the owner to decide
Each of these follows the written rules, or could be meant, but could hurt a user. None gives a warning unless that's said. The likeliest to matter come first.

1. **`sd` of a series with no unit takes its limit's unit.** After `nu = [100.0003, 100.0005, 100.0001]`, `sd(nu) within 0.0001 g` is FAIL, but the same limit written as `0.1 mg` is PASS. `nu - 100 within 0.1 mg` is refused.
2. **A verdict without a one-word name is a note,** so the report neither shows nor counts its failure. With r1 at 5 g, that's so for `r1 within 1 g`, `repeat ok = r1 within 1 g`, `1. ok = r1 within 1 g` and `Check (k=2): ok = r1 within 1 g`.
3. **`sd` of repeats that agree passes any limit.** After `same = [5.000, 5.000, 5.000] g (d=0.001)`, `sd(same) within 0.0001 g` is PASS.
4. **Other kinds of percent aren't known as such.** `rh = 45 %RH ± 2%` is read as relative, and gives ± 0.90 %RH. `12.3 wt% ± 0.2%` gives ± 0.025 wt%. With m at 100 g and w at 5 wt%, `m * (1 - w)` gives -400 g·wt%.
5. **A named bare number follows a conversion.** With m at 100.0002 g, `nominal = 100` and `mm = m in mg`, `mm - nominal` is 99900.200 mg.
6. **`mean` ignores scatter, and takes decimal commas as separators.** The mean of 5.0 ± 0.01 g and 6.0 ± 0.01 g is 5.5000 ± 0.0071 g. `mean(1,5, 1,7)` is 3.5, though a series refuses such commas.
7. **A flat spot that isn't found can give a PASS.** With a and b each at 0.5 ± 0.1, `a + b - 2*a*b within 0.5` is PASS, though the formula is above 0.5 half of the time. So is `sin(x) - x within 0` at 0 ± 0.1, and `p*(1-p) - 0.25 within 0.00005` at 0.501 ± 0.01.
8. **A word processor's line break starts a row, but not a line.** With x at 5 ± 0.1 g, take `c = x within 9 g # fine`, U+2028 and `d = x within 1 g`. The screen has `d = x within 1 g` on an unnumbered row, with c's PASS beside it, and d is never judged. A verdict after a note and a vertical tab isn't judged either. A paste keeps both characters.
9. **The report's head can say "No result has an uncertainty to reduce" when there's doubt.** It does for README.md's example under Verdicts, whose verdict has doubt, and for a notebook whose only result is marked `(?)`.
10. **Two slips in a formula give a number.** `2m` is a constant whose unit is m, even if m is a reading. `sin(t * 3.14159 / 180)` at 30 deg is 0.00914.
11. **Lost digits aren't marked.** `sqrt(2)^2 within 2` is FAIL, and `1 - cos(1e-8)` is `0 ± 0`.
12. **The report's file isn't guarded.** If its name is a link to another notebook, saving replaces that notebook. A notebook that only its owner can read gets a report that anyone can.
13. **`error / ref in ppm within 5` is refused,** with a reason, though the ticket gives a bare limit the unit after `in`. That's the open question in NOTES.md.

## 2027-01-09, at 07038c3
**One small bug found.** It errs on the cautious side, and changes no number.

### The bug
**A power that a reading drops out of is called flat, which turns a PASS into UNDECIDED.** A calibration polynomial that's written out from its zeroth power shows it.

    T = 20 ± 0.1
    one = T^0
    ok = 0.5 * T^0 + 0.01 * T^1 within 1

- **The right answer** is `1 ± 0` with no mark, and `PASS: 0.7000 ± 0.0020 (k=2)`, as it is for `0.5 + 0.01 * T^1 within 1`. `T^0` is 1 whatever T is, so it hides no doubt, and README.md says that "a reading that truly drops out, as in `p / p`, leaves no mark".
- **The program gives** `1 ± 0 (?)` and `UNDECIDED: 0.7000 ± 0.0020 (k=2) (?)`. The report warns that both may be too sure, and names ok as undecided.
- After `rate = 1`, `rate^T` is wrongly marked in the same way.

### What was tried
This review looked at editing, the screen, failed saves and longer calculations, all in the built program.
- 300 drawn runs of 60 moves, edits, cuts and pastes. Undoing everything always gave the original, redoing it gave the edited text, and the report matched that of the reopened file.
- 360 drawn caret moves over wrapped lines and wide characters, in tmux at three widths. Each letter landed at the caret.
- Two programs saving one notebook at once, writes that fail part way, a renamed folder, a folder or a pipe in the report's place, names that are too long or aren't UTF-8, and files that are cut short or in another encoding. Each failure was reported, and unsaved work was kept or printed.
- About 130 lines written by hand, on powers, roots, angles, zeros, ties, units and signs.
- A straight-line fit of 1,000 points with its residuals takes about 0.2 s a key. A running total of 10,000 steps peaks at 3.5 GB of memory.

### For the owner to decide
These are besides the 13 above, which still stand. The likeliest to matter come first.

1. **A reading of zero takes the `(?)` off what it multiplies.** With `a = 0 ± 10`, `w = 1 + a^2` is marked. But after `e = 0 ± 1 mg`, `w * e within 3 mg` is an unmarked PASS, though its true spread is about 170 mg. With e at 0.000001 ± 1 mg, it's UNDECIDED. NOTES.md drops the mark on multiplying "by zero", which may not have meant a zero with doubt.
2. **Ctrl-Y puts back only the last Ctrl-K.** Cutting a whole line takes two presses, and Ctrl-Y then puts back just its line break. So moving a line as one would in Emacs deletes it, until it's undone.
3. **Typing on after Ctrl-S can swallow a reading, and hide that the save didn't happen.** If the file has changed elsewhere, the question ignores keys until the first `c`, which saves a copy and closes it. Typing `m = 5.1 ± 0.1 g # checked` leaves just `hecked`, and the copy doesn't have the reading either. The notice goes at the next key, so only the title's "unsaved" is left to show it.
4. **Rescued work isn't mentioned when the notebook is next opened.** The name FILE.unsaved-N is only printed as the program ends, where nobody sees it if the terminal was lost.
5. **A long smoothing chain is refused, though all of its values are ordinary.** With each p at 1.5 ± 0.01 g, lines such as `e2 = 0.1 * e1 + 0.9 * p2` are "outside the range 1e-300 to 1e300" from the 300th on. It's only the first reading's effect that has become so small.
6. **Some misspellings of ± are a subtraction.** `m = 5 + - 0.1`, `5 -+ 0.1` and `5 +− 0.1`, with a typeset minus, all give `4.9 ± 0.0`. With a unit, they're refused.
7. **An identity is marked where one of its terms is flat.** `sin(t)^2 + cos(t)^2` gets `(?)` at 0 ± 1 deg and at 90 ± 1 deg. README.md has both that one flat operation is marked, and that a reading which drops out isn't.
