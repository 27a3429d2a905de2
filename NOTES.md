# Notes

## Rules that must always hold
1. A module never goes back to a version older than one it has acknowledged, and never runs on less than it had stored, even after a power cycle, and however long its log is.
2. A module stores a copy before it acknowledges it.
3. A rebuilt or provisional field has the value that a strict majority of the newest copies offered so far hold. A field with no majority is reported as undecided, and never guessed.
4. Merging two records keeps the one with the higher version, whole. Fields of different versions are never mixed.
5. A rebuild never draws on an older version than one that a neighbour still in the vehicle had acknowledged when the module was replaced.
6. A module never sends two different records of its own under one version, and a rebuilt record has a higher version than every copy of its predecessors' records.
7. A change that's stored has just the version that its line gives, if it gives one.
8. A provisional configuration never leaves its module: it's never stored, sent or counted in a vote. So with or without `--patience`, a run has the same rebuilds, versions, times, messages and exit code.
9. Exit code 0 means that every module ends with the right value in every field, and that no change which gives a version was skipped.
10. No right value is ever called wrong, and no module's decision depends on the simulation's knowledge of right values.

## Other rules

### Scenarios and runs
- A carriage return inside a line is reported ahead of anything else that's wrong with that line. A `#` after one counts as a word, and spaces and tabs don't.
- A version's numbers may have leading zeros, so `1.07` is 1.7. Only a version that's written in a line is limited to 4294967295: a plain `set` or a replacement counts on past it.
- A change to a version that's been reached is skipped even if it only repeats the module's values. If the module is also off, blank or provisional, that's the reason that's noted. A skipped change leaves a planned cut for the next write.
- A run ends when its events are over, no module has anything left to send to one that's on, and no provisional configuration is still due.

### Copies
- A module sends its record to each neighbour until that neighbour acknowledges it, and again after each power-on. It repeats every `--delay` milliseconds, or 10 if that's more.
- Of two records with one version, the one that arrives later is kept, whether it comes as an update or in an answer to a request.
- A replacement gets its copies of its neighbours from their answers to its own requests. It doesn't store or acknowledge a neighbour's update before that, since the update could be an old one.
- A flash memory has lost what it stored if a record is missing, older, or different under the same version, or if its log is too damaged to open. If the part had stored nothing, such a log is a plain disk failure.

### Rebuilds
- A blank module knows its fields' names and its neighbours. If no neighbour has a copy, it rebuilds with every field undecided.
- If a neighbour answers a blank module more than once, its vote is the newest copy in any of its answers, even if it has been replaced since. A late answer to the module's predecessor doesn't count.
- A lone newest copy decides alone, even if it's damaged and older copies agree against it. A copy that has no value for a field still counts toward the total in that field's vote.
- A rebuilt configuration replaces the neighbours' copies, so the values that they disagreed on are then only in the report. An undecided field has no value until it's set, and later rebuilds report it as undecided too.
- A replaced part's last update may reach a neighbour after that neighbour has answered the blank module. It's stored and acknowledged, and then lost when the rebuild's higher version overwrites it. No version goes back, but the values do, and are reported as wrong.

### Provisional configurations
- A copy that's too old to vote counts toward half of the neighbours, and an answer with no copy doesn't. An `on` that's skipped, or that only calls off a cut, doesn't restart the wait.
- Provisional votes are taken at the end of a millisecond, in the order of the `module` lines. Until then, a module runs on what it had, and that's what `revised` lines compare with.
- Even a second answer from one neighbour brings a new provisional vote. A field that gains or loses its value counts as changed, and a vote that changes none isn't logged either.
- A provisional configuration that was forgotten gives no `revised` lines to what follows. A rebuild that's cut `after-write` does have them.

### Wrong values
- Wrong values are listed in the order of the `module` line, after any undecided fields. An undecided field is never also wrong. Each rebuild that carries a wrong value forward reports it again, and so does each provisional configuration that's reported.
- At the end, just a module's own configuration is judged, whether it's on or off. A wrong value that has since been put right doesn't count, and nor does a damaged copy that a neighbour holds.
