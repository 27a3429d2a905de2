# Reviews

## 2027-01-07, at fe41b79: no bug found

### What was tried, on the built program
- The 24 given cases, which all match.
- 4,000 random scenarios with every kind of line, each with and without `--patience`. A separate checker compared versions, skipped changes, `wrong` and `revised` lines, the final table and the exit code. It gave up on 5, where it couldn't tell which of two changes in one millisecond was cut. Half ran on a perfect network, and their rebuilds were also compared with a model written for this review.
- Versions and times at and past their limits, with signs, leading zeros and other digits. Modules and fields called `as`, `#` and `=` in values, a byte order mark, CRLF, tabs, non-ASCII text and bad UTF-8.
- A scenario through a link or a pipe, a folder in its place, and the report fed back in. `TMPDIR` relative, empty or a link. Too few open files, a file size limit, slow readers of the report and the log, and several runs at once.
- Size: a 70 MB value, 200,000 fields, a gateway with 999 neighbours, 100 modules all linked, 10,000 changes in 1,000 modules, `--random 20000`, 99% loss and the longest delay. The slowest took 33 s, for four million messages.

### For the owner to decide
These follow README.md or NOTES.md, or are left open by them, but could hurt a user. Each was seen with these lines first, and a `;` below stands for a new line:

    module a x=0
    module b y=0
    module c y=0
    link a b c

1. **A replay can drop a recorded change and still exit with 0.** With `at 100 replace a; at 1000 set a as 2.1 x=C120`, the rebuild has taken 2.1, so the change is skipped and `a` ends with `x=0`. One line of the report says so, but the final table, the log and the exit code don't. Should a change that's skipped for its version fail the run? This is the first open question in NOTES.md.
2. **One mistyped generation shifts all later versions.** With `at 100 set a as 3.7 x=1; at 1000 replace a; at 2000 set a as 2.2 x=2`, the rebuild is 4.1, the last change is skipped, and the exit code is 0. Should a generation above the part's own be refused? This is the second open question.
3. **A change that a neighbour has stored and acknowledged can be lost.** With `at 500 off c; at 1000 set a x=1; at 1001 replace a; at 3000 on c` and `--loss 0 --seed 5`, `b` answers with 1.1 and then stores 1.2. Two seconds later the rebuild draws on `b (1.1)`, and brings back `x=0`. It's reported as wrong, with exit code 1, but a real vehicle wouldn't know. Should a blank module ask again before it rebuilds?
4. **One damaged copy can decide alone.** `at 100 off c; at 200 set a x=1; at 500 damage b a x=bad; at 600 replace a; at 700 on c` gives `decided: x=bad (1 of 1)`. Again only the simulation knows that it's wrong. Should a rebuild need more than one copy?
5. **A provisional configuration can go back to older values.** With `at 100 off c; at 200 set a x=1; at 500 replace a; at 1000 off a; at 1000 off b; at 1100 on c; at 1100 on a` and `--patience 100`, `a` runs on `x=1` from 1.2, and after the power cycle on `x=0` from 1.1, with no `revised` line. Is that acceptable beside the spec's "even after a power cycle"?
6. **An undecided field erases its last good copy.** With `at 100 damage b a x=bad; at 200 replace a; at 1000 replace a`, the first rebuild says `b has bad, c has 0`, and the second finds no value in either. Should the neighbours keep the values that they disagreed on?
7. **Exit code 0 says nothing of the backups.** `at 100 damage b a x=bad; at 100 damage c a x=bad` leaves `a` with no good copy, and the final table doesn't show it. Should it?
8. **A log that can't be written doesn't change the exit code.** `tmp/main examples/workshop.txt 2>/dev/full` exits with 0. README.md gives 3 when "the output fails", which holds for the report. The report has all that the log does. Should 3 cover the log too?
