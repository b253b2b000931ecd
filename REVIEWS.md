# Reviews

## 2027-01-06, at 6005952
**No bug found.**

### What was tried
All of it ran through the built program.
- The 28 given cases, and 30,000 random runs against a new model written from SPEC.md. They had all three outputs, ties, ratios on and beside the limits and the bands, extreme amounts and dates, quotes, mixed line ends, and mistakes in arguments and lines. None differed.
- 13,900 more against that model, with odd values in every option and column, and every byte at every place in a sale's line. None differed.
- A million sales: random, tied, rising and then falling, and in neighborhoods of five or six. Each output took under a second, and the random ones matched the model. Three million neighborhoods took up to 5 s and 1 GB.
- Links, odd file names, folders, sockets, a terminal, slow nonblocking pipes, closed streams, a full disk, a file given twice over, and the program piped into itself.
- A file that's copied over, overwritten or appended to during the read, which is refused, and one that's replaced by a rename, which is read whole.

### For the owner to decide
NOTES.md names each of these gaps, so they aren't counted as bugs. Each gives a misleading report with exit 0 and no warning.

1. **A sale beyond `--limits` can still ruin `*`.** With `--limits 50,200`, give A ratios of 0.95, 1.05 and 1.1, and B ratios of 0.9, 0.95, 1, 1.05 and 1.1, all at a price of 100000. `*` has a COD of 6.10 and a PRD of 1.000. Add to A a sale for 100 that's assessed at 250000, and they become 26449.21 and 210.349. A's own line is suppressed and the trimmed list is empty, so nothing points to that sale. Likewise, of two such sales beside seven ratios of 1, one stays, for a COD of 31237.50. Should the limits trim past a fifth, or such sales at least be shown?
2. **A believable sale can be trimmed while an unbelievable one stays.** With `--limits 50,200` and ratios of 0.4, 1.9 and five of 1, only the 1.9 is trimmed. Should those beyond the limits go first?
3. **Some changes to a file during the read aren't noticed,** though SPEC.md makes no exception. A million sales in A were overwritten in place by the same sales in B, a few milliseconds into the run. The report mixed the two, as in 105524 sales for A and 894476 for B. That was seen with standard input that was partly read already, with standard input open for writing too (`<> file`), and with a FILE whose writer had already been changing it through a memory map. A FILE whose writer has paused halfway is also studied as it stands. Is that acceptable?

Already settled by the owner: the last line needs no end, so a file cut short inside its last amount is accepted, with 110000 read as 1100.
