# Notes

## Rules that must always hold
1. **Trimming and the limits.** Only outliers are trimmed, first those beyond the limits and then the farthest, and a neighborhood never loses more than a fifth of its sales. With trimming on, no sale beyond the limits counts in any figure: either it's trimmed, or the run fails with `beyond-limits`. That failure comes only if trimming is on and some neighborhood has more such sales than its cap, and removing the named lines always cures it (P1, P12 to P14).
2. **Counting.** No sale is lost or counted twice, and `*` pools exactly the used sales. A trimmed sale counts as trimmed in both reports, is in no figure, and is in the trimmed list once (P5, P11, R8).
3. **Prices.** A price is adjusted to the nearest unit, and a sale whose price would vanish is refused, never studied (P2).
4. **Figures.** Every figure is exact, however large the amounts, and none is published from fewer sales than the minimum. A line's counts and median are the same in both reports, and a printed interval contains the printed median (P4, P8).
5. **Verdicts.** A verdict always agrees with the figures that are printed beside it. So a line is called low, high, below or above only when its whole interval lies on that side of the band. A factor is printed exactly on the low and high lines, over 1 if low and under 1 if high (P3, P9, P10, R11, R14, R15).
6. **Order.** With no trimming, the order of the sales makes no difference (P6).
7. **Failures.** Bad arguments or bad input never yield a report, or a part of one (P7).

## Other rules
- A CR at the very end of the input stays in the last field, which is then malformed.
- An option that's repeated is a `bad-option` even if its second value is missing or malformed.
- An empty argument is a FILE, which is `unreadable`.
- Unless it names a sale's line, a failure's line on standard error starts with its code, and then explains it.
- A file that's replaced by a rename during the read is read as it was.
- A pipe that closes before the output is written is `unwritable`, with exit 3.
- `--trimmed` lists the trimmed sales of suppressed neighborhoods too, so `--min` and `--cod` don't affect it.
