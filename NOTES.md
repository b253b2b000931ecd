# Notes

## Rules that must always hold
1. Only outliers are trimmed, first those beyond the limits and then the farthest, and a neighborhood never loses more than a fifth of its sales (P1). That goes for the outliers of `--limits` too (R18).
2. A price is adjusted to the nearest unit, and a sale whose price would vanish is refused, never studied (P2).
3. Every figure is exact, however large the amounts, and none is published from fewer sales than the minimum (P4).
4. A verdict always agrees with the figure that's printed beside it (P3, R11, R14, R15).
5. No sale is lost or counted twice, and `*` pools exactly the used sales (P5, R8).
6. With no trimming, the order of the sales makes no difference (P6).
7. Bad arguments or bad input never yield a report, or a part of one (P7).
8. A line's counts and median are the same in both reports, and a printed interval contains the printed median (P8).
9. A line is called low, high, below or above only when its whole printed interval lies on that side of the band (P9).
10. A factor is printed exactly on the low and high lines, over 1 if low and under 1 if high (P10).
11. A sale that the limits trim counts as trimmed in both reports, is in no median or other figure, and is in the trimmed list once (P11).
12. With trimming on, no sale beyond the limits counts in a report's figures (P13).
13. A run fails with `beyond-limits` only if some neighborhood has more such sales than its cap, and removing the named lines always cures it (P14).
14. Without `--limits`, or with `--trim none`, the limits trim and refuse nothing (P12).

## Other rules
- A CR is part of a line's end only before an LF. One at the very end of the input stays in the last field, which is then malformed.
- A byte-order mark is ignored only as the input's first three bytes.
- An option that's repeated is a `bad-option` even if its second value is missing or malformed.
- `--`, `--help` and `--min=3` are unknown options. An empty argument is a FILE, which is `unreadable`.
- A failure's line on standard error starts with its code, and then explains it. A sale's is exactly `line N: CODE`.
- A file that's replaced by a rename during the read is read as it was.
- A pipe that closes before the output is written is `unwritable`, with exit 3.
- `--trimmed` lists the trimmed sales of suppressed neighborhoods too, so `--min` and `--cod` don't affect it.
