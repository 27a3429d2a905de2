# Reviews

## 2027-01-07, at fe41b79: no bug found

### What was tried, on the built program
- The 24 given cases, which all match.
- 4,000 random scenarios with every kind of line, each with and without `--patience`. A separate checker compared versions, skipped changes, `wrong` and `revised` lines, the final table and the exit code. It gave up on 5, where it couldn't tell which of two changes in one millisecond was cut. Half ran on a perfect network, and their rebuilds were also compared with a model written for this review.
- Versions and times at and past their limits, with signs, leading zeros and other digits. Modules and fields called `as`, `#` and `=` in values, a byte order mark, CRLF, tabs, non-ASCII text and bad UTF-8.
- A scenario through a link or a pipe, a folder in its place, and the report fed back in. `TMPDIR` relative, empty or a link. Too few open files, a file size limit, slow readers of the report and the log, and several runs at once.
- Size: a 70 MB value, 200,000 fields, a gateway with 999 neighbours, 100 modules all linked, 10,000 changes in 1,000 modules, `--random 20000`, 99% loss and the longest delay. The slowest took 33 s, for four million messages.

### For the owner to decide
These follow README.md or NOTES.md, or are left open by them, but could hurt a user. Each was seen with these lines first, and a `;` below stands for a new line:

    module a x=0
    module b y=0
    module c y=0
    link a b c

1. **A replay can drop a recorded change and still exit with 0.** With `at 100 replace a; at 1000 set a as 2.1 x=C120`, the rebuild has taken 2.1, so the change is skipped and `a` ends with `x=0`. One line of the report says so, but the final table, the log and the exit code don't. Should a change that's skipped for its version fail the run? This is the first open question in NOTES.md.
2. **One mistyped generation shifts all later versions.** With `at 100 set a as 3.7 x=1; at 1000 replace a; at 2000 set a as 2.2 x=2`, the rebuild is 4.1, the last change is skipped, and the exit code is 0. Should a generation above the part's own be refused? This is the second open question.
3. **A change that a neighbour has stored and acknowledged can be lost.** With `at 500 off c; at 1000 set a x=1; at 1001 replace a; at 3000 on c` and `--loss 0 --seed 5`, `b` answers with 1.1 and then stores 1.2. Two seconds later the rebuild draws on `b (1.1)`, and brings back `x=0`. It's reported as wrong, with exit code 1, but a real vehicle wouldn't know. Should a blank module ask again before it rebuilds?
4. **One damaged copy can decide alone.** `at 100 off c; at 200 set a x=1; at 500 damage b a x=bad; at 600 replace a; at 700 on c` gives `decided: x=bad (1 of 1)`. Again only the simulation knows that it's wrong. Should a rebuild need more than one copy?
5. **A provisional configuration can go back to older values.** With `at 100 off c; at 200 set a x=1; at 500 replace a; at 1000 off a; at 1000 off b; at 1100 on c; at 1100 on a` and `--patience 100`, `a` runs on `x=1` from 1.2, and after the power cycle on `x=0` from 1.1, with no `revised` line. Is that acceptable beside the spec's "even after a power cycle"?
6. **An undecided field erases its last good copy.** With `at 100 damage b a x=bad; at 200 replace a; at 1000 replace a`, the first rebuild says `b has bad, c has 0`, and the second finds no value in either. Should the neighbours keep the values that they disagreed on?
7. **Exit code 0 says nothing of the backups.** `at 100 damage b a x=bad; at 100 damage c a x=bad` leaves `a` with no good copy, and the final table doesn't show it. Should it?
8. **A log that can't be written doesn't change the exit code.** `tmp/main examples/workshop.txt 2>/dev/full` exits with 0. README.md gives 3 when "the output fails", which holds for the report. The report has all that the log does. Should 3 cover the log too?

## 2027-01-07, at 48d7dd3: no bug found

This review looked where the one above didn't.

### What was tried, on the built program
- Options that are malformed, repeated or at their limits. Closed standard streams, and file names and `TMPDIR` with quotes, newlines and bytes that aren't UTF-8.
- Signals: during a run, twice, while `--random` is generating, under `nohup`, and stop and continue. Only SIGQUIT left the temporary folder behind.
- 2,000 random scenarios that mix written events with `--random`, at up to 90% loss and 100% duplicates, with values large enough to force checkpoints. Each ended by replacing every module in turn, to see that all its neighbours had its current version. Every run ended, its versions only rose, and its log matched its report. The 200 that were run twice gave the same output.
- A module's flash log cut short, altered, emptied and removed during a run. See case 9.
- Text that resembles the format: quotes, commas, no-break spaces, a lone carriage return, repeated links, and links declared after events.
- Size: 100 neighbours voting provisionally on 2,000 fields, 301 modules replaced at once, 100,000 skipped changes, and 4,000 rebuilds with a limit of 40 open files. The slowest of the timed runs took 9 s. The largest took 580 MB, for 5,000 changes in one millisecond to a module with 50 fields and 20 neighbours.

### For the owner to decide
These use the same four first lines as above, and are numbered on from there.

9. **If a flash log loses a write, the module goes back a version, and the run may never end.** This isn't counted as a bug, since it takes something outside the program to alter its private folder, and README.md assumes that "a write that returns is kept". Use `at 100 set a x=1; at 200 set a x=2; at 1000 off a; at 100000 on a`, and to make the run last a few seconds, `at N set c y=N` for each N from 2000 to 31999. A second after it starts, in its temporary folder:
   - `truncate -s 200 0/records.0` makes the log library warn once. The run was still going after 40 s, with no report.
   - With `at 100100 set a x=3; at 100200 set a x=4` as well, it ends with exit code 0, but `a changed to version 1.3` is reported twice, for different values.
   - `rm -r 0` makes `a` rebuild from the copies of 1.3, and again the run doesn't end.

   A bit flipped in the middle of the log does stop the run, with exit code 3. Should a module that comes back with less than it stored do the same?
10. **Damage early in a run is often undone without a word.** Every module sends its record at time 0, which repairs the copies. `at 0 damage b a x=bad; at 0 damage c a x=bad; at 1000 replace a` reports both damaged copies, then `decided: x=0 (2 of 2)`, and exits with 0. With the damage at 100, it gives `x=bad` and 1. At 10, seeds 1 to 100 gave `x=0` 31 times, `x=bad` 22 times and no value 47 times. Should the report say when a copy is repaired?
11. **Whether a recorded change happens can depend on the seed, and the exit code is 0 either way.** With `at 100 replace a; at 140 set a x=1`, 19 of the seeds 1 to 100 skip the change, since `a` is still blank. `--random` can also use up a recorded version: with `--random 20`, 37 of those seeds skip `at 1000 set a as 1.7 x=C120` because `a` is already there or past it. As in case 1, should a skipped change fail the run?
12. **A blank module that loses power can lose the only newest copy.** `at 100 off c; at 200 set a x=1; at 500 replace a; at 600 replace b; at 900 on c` brings back `x=1`, from `b`'s answer. Add `at 700 off a; at 800 on a`, and the rebuild has `x=0`, from `c (1.1)`. It's reported as wrong, but a real vehicle wouldn't know. Should a blank module store its answers?
13. **A comment can swallow what wasn't meant as one.** `at 100 set a x="Golf #7"` stores `"Golf`, and exits with 0. An event that follows a comment and a lone carriage return is dropped, also with 0. Should such lines be refused?
