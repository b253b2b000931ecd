# Reviews

## 2027-01-06, at 6005952
**No bug found.**

### What was tried
All of it ran through the built program.
- The 28 given cases, and 30,000 random runs against a new model written from SPEC.md. They had all three outputs, ties, ratios on and beside the limits and the bands, extreme amounts and dates, quotes, mixed line ends, and mistakes in arguments and lines. None differed.
- 13,900 more against that model, with odd values in every option and column, and every byte at every place in a sale's line. None differed.
- A million sales: random, tied, rising and then falling, and in neighborhoods of five or six. Each output took under a second, and the random ones matched the model. Three million neighborhoods took up to 5 s and 1 GB.
- Links, odd file names, folders, sockets, a terminal, slow nonblocking pipes, closed streams, a full disk, a file given twice over, and the program piped into itself.
- A file that's copied over, overwritten or appended to during the read, which is refused, and one that's replaced by a rename, which is read whole.

### For the owner to decide
NOTES.md names each of these gaps, so they aren't counted as bugs. Each gives a misleading report with exit 0 and no warning.

1. **A sale beyond `--limits` can still ruin `*`.** With `--limits 50,200`, give A ratios of 0.95, 1.05 and 1.1, and B ratios of 0.9, 0.95, 1, 1.05 and 1.1, all at a price of 100000. `*` has a COD of 6.10 and a PRD of 1.000. Add to A a sale for 100 that's assessed at 250000, and they become 26449.21 and 210.349. A's own line is suppressed and the trimmed list is empty, so nothing points to that sale. Likewise, of two such sales beside seven ratios of 1, one stays, for a COD of 31237.50. Should the limits trim past a fifth, or such sales at least be shown?
2. **A believable sale can be trimmed while an unbelievable one stays.** With `--limits 50,200` and ratios of 0.4, 1.9 and five of 1, only the 1.9 is trimmed. Should those beyond the limits go first?
3. **Some changes to a file during the read aren't noticed,** though SPEC.md makes no exception. A million sales in A were overwritten in place by the same sales in B, a few milliseconds into the run. The report mixed the two, as in 105524 sales for A and 894476 for B. That was seen with standard input that was partly read already, with standard input open for writing too (`<> file`), and with a FILE whose writer had already been changing it through a memory map. A FILE whose writer has paused halfway is also studied as it stands. Is that acceptable?

Already settled by the owner: the last line needs no end, so a file cut short inside its last amount is accepted, with 110000 read as 1100.

## 2027-01-06, at ded4329
**No bug found.** This review looked where the one above didn't.

### What was tried
All of it ran through the built program. The first three items were compared, in all three outputs, with another new model written from SPEC.md, and none differed.
- Every neighborhood size from 1 to 1500, at both confidences. Every mix of up to 11 ratios from seven values, which lie on and beside the limits or halfway between printed figures (31,823 neighborhoods), at both fence factors, with and without limits.
- A sale on every day from 1900 to 2199, at rates of -500, 5 and 500. Also 59,044 names that differ only in case, punctuation, length or their last few bytes, or that are words such as `id` and `suppressed`.
- A million sales in each of three orders that are hard on a sort, and with nearly identical 32-byte ids. Each output took under a second.
- Twenty million sales in 2.3 GB, by FILE, `<` and a pipe (up to 13 s and 4.3 GB). A line of over 4 GB, and a hundred million empty lines (1.3 s and 1.6 GB, with the right line number after them).
- 72 ways to name the file or start the program, such as `..` after a link, `<(…)`, /dev/stdin, a deleted file or working folder, and no environment. Also 29 bad paths, a file under a lease, eight runs at once, and output sent to the input file.
- Errors injected into the calls that open, check, read and write, a limit on the output's size, stopping and resuming, and SIGINT, SIGTERM and SIGHUP while reading or writing. None gave a wrong or partial report with exit 0.

### For the owner to decide
These are new cases of gaps 1 and 3 above, which follow from R18 and NOTES.md. Both exit with 0 and give no warning.

1. **Limits that don't suit a neighborhood can make it pass as uniform.** Give A ratios of 0.17, 0.25, 0.27, 0.28, 0.29, 0.31, 0.32, 0.33, 0.35 and 0.43, as where the legal level is 30%. Its COD is 16.00, `uneven`. With README.md's `--limits 50,200`, all ten are beyond the limits, the cap trims just the two farthest, and the COD is 9.17, `uniform`. Should a line show how many of its used sales are beyond the limits?
2. **An ordinary write that's already under way isn't noticed, even in a FILE.** A million sales in A were overwritten in place by the same sales in B, in one slow `pwrite` call (its source was a mapped file that wasn't cached). The program was started 3 ms after that call. In 19 of 20 runs the report mixed the two, as in 937993 sales for A and 62007 for B. SPEC.md calls such a file `unreadable`, while NOTES.md promises only to watch its size and modification time. Is that enough?

### Noticed, and not counted
SPEC.md gives a failure one line on standard error, but the runtime adds a line before `unreadable` in two cases that a user is unlikely to meet. One is when no more files can be opened (seen by injecting that error). The other is a relative FILE in a working folder whose path is 5,000 bytes long, where the file is refused though it could be read.
