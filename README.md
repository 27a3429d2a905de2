# peer-backup

When a control module in a vehicle is replaced, its configuration has to come back without a workshop tool. So each module keeps versioned copies of its neighbours' configuration, and a blank replacement rebuilds its own from those copies, by a majority vote on each field.

This program has the rules that each module follows (src/node.stet), and a command that tries them out. You give it a *scenario*, which lists a vehicle's modules and what happens to them. It runs them on a simulated network that loses, duplicates and delays messages, and reports whether each configuration came back.

## A first run

In this scenario, examples/first.txt, the engine is recalibrated while the dashboard is off, and is then replaced:

```scenario
module engine variant=EU calibration=C114
module brakes abs=on
module dash   units=km
link engine brakes dash

at 100  off dash
at 200  set engine calibration=C115
at 1000 replace engine
at 1500 on dash
```

Build the program, and run it:

```sh
stet build
tmp/main examples/first.txt
```

It prints this report, and exits with 0:

```report
    100 ms  dash was powered off
    200 ms  engine changed to version 1.2
   1000 ms  engine was replaced with a blank module
   1500 ms  dash was powered on
   1530 ms  engine rebuilt its configuration, as version 2.1
              drew on: brakes (1.2)
              too old: dash (1.1)
              decided: variant=EU (1 of 1)
              decided: calibration=C115 (1 of 1)

At the end:
engine  on  2.1  variant=EU calibration=C115
brakes  on  1.1  abs=on
dash    on  1.1  units=km

Messages: 43 sent, 6 lost, 3 duplicated
```

The new engine waited until both of its neighbours had answered. The dashboard had missed the change, so its copy was too old to vote, and the engine got its new calibration back from the brakes.

The report goes to standard output. A log of the rebuilds and the warnings goes to standard error, and here it has one line: `info: rebuilt module="engine" at_ms=1530 sources="brakes@1.2"`. There are larger scenarios in examples/.

## Writing a scenario

A scenario is a file, or `-` for standard input. Words are separated by spaces, and times are in simulated milliseconds. Declare a module or a link before the lines that use it.

| Line | Meaning |
|-|-|
| `module NAME FIELD=VALUE...` | A module, with its factory configuration. |
| `link NAME NEIGHBOUR...` | NAME and each NEIGHBOUR keep copies of each other. Every module needs a link. |
| `at TIME set NAME FIELD=VALUE...` | The module's configuration changes, and gets the next version. |
| `at TIME set NAME as VERSION FIELD=VALUE...` | The same, but it gets VERSION: two numbers from 1 to 4294967295, as in `1.7`. It's skipped if the module is already at that version or a higher one, which fails the run. |
| `at TIME off NAME` | It's powered off. |
| `at TIME off NAME before-write` | It loses power during its next update, just before storing it. |
| `at TIME off NAME after-write` | The same, once it has stored the update and before it can tell anyone. |
| `at TIME on NAME` | It's powered on. If it was still to lose power, that's called off. |
| `at TIME replace NAME` | It's replaced with a blank module, which is on. |
| `at TIME damage NAME OWNER FIELD=VALUE...` | Its copy of OWNER's configuration gets wrong values, under the same version. |

A vehicle starts as it leaves the factory: every module is on, at version 1.1, with every backup in place. Events with the same time happen in the order that they're written in. An event that can't happen, such as a change to a module that's off or blank, is noted in the report and skipped.

A `#` starts a comment only at the start of a word, so `part=AB#12` is read whole. Quotes mean nothing, so a value can't have a space: `x="Golf #7"` gives `x` the value `"Golf`, and the rest is a comment.

Only a line feed ends a line, so U+2028, U+0085, a form feed or a vertical tab in a comment is part of that comment. A line may end with carriage returns, but one that has any word after a carriage return, even in a comment, is refused.

## Options and exit codes

Options follow the scenario, as in `tmp/main examples/workshop.txt --random 50 --loss 30 --seed 7`.

| Option | What it sets | Default |
|-|-|-|
| `--loss PERCENT` | how many messages are lost, up to 99 | 10 |
| `--duplicates PERCENT` | how many of the rest arrive twice | 10 |
| `--delay MS` | the longest that a message takes | 20 |
| `--random N` | how many random changes, power cuts, damaged copies and replacements to add | 0 |
| `--seed N` | the random choices, so that a run can be repeated | 1 |
| `--patience MS` | how long a blank module waits before it takes a provisional configuration, from 0 to 4294967295 | it takes none |

| Exit code | Meaning |
|-|-|
| 0 | Every module ends with the right value in every field, and no change that gives a version was skipped. |
| 1 | Such a change was skipped, or a module is still blank or provisional, or has an undecided field or a wrong value. |
| 2 | The scenario or an option is bad. |
| 3 | The disk failed, a module's flash memory lost what it stored, or the report couldn't be written. That doesn't cover the log: one that can't be written leaves the exit code as it is. |

## The finer rules

NOTES.md lists the rules that must always hold, and the corner cases that this page leaves out.

### Rebuilds and versions

A blank module waits for every neighbour to answer, since a silent one may hold the newest copy. If it loses power meanwhile, it forgets the answers and asks again. Only the copies of the newest version vote, and a field that has no strict majority among them is reported as `undecided`.

The outcome is issued as a new version. Version 2.1 is the first record of the second part that has been fitted in that place. The 2 is the part's *generation*, which it's told when it's fitted. That's one more than its predecessor's, or than that of the last version that its predecessor stored, if that's higher. So after `set body as 3.7 ...`, a replacement rebuilds as 4.1. A real vehicle needs a source for generations that are above all that have been used in that place, such as the time of fitting.

### Wrong values

A rebuild can bring back a value that's out of date or damaged. A damaged copy keeps its version and can win a vote, and a change that no neighbour offers is lost with the module that made it. The modules can't know that, but the simulation does.

A field's *right value* is the one in its `module` line, until a change to that field is stored, which the report shows as `changed to version`. That includes a change that's cut `after-write` or made by `--random`, and nothing else alters a right value. A rebuild's report ends with a line such as `wrong: x=old (should be new)` for each decided field that doesn't have its right value, and the log gets a warning for each. Under "At the end", a module that still holds such values gets `(wrong: x, y)`.

### Repairs

A damaged copy is repaired if its owner's record arrives again, as it does at the start of a run and after the owner is powered on. When a module stores its neighbour's record over a different copy of the same version, the report says `b repaired its copy of a (1.1)`, before any other line that the message brings. There's no such line for a `damage` event, a newer version or a write that's cut `before-write`, and repairs aren't logged.

### Skipped versions

If a `set` that gives a version is skipped, for any reason, the run fails, even if that version is stored later. Each one gets a line such as `Skipped: a as 2.1, at 1000 ms` just above `Messages:`, in the order that they happened, and a warning `skipped` in the log. A plain `set` that's skipped doesn't count, and nor does a change that's cut `before-write`.

### Provisional configurations

`--patience MS` gives a blank module something to run on while its rebuild waits. Once it has been on for that long, and at least half of its neighbours have offered a copy, it votes on those just as a rebuild does. This runs the first scenario without its last line, so the dashboard stays off:

    grep -v 'on dash' examples/first.txt | tmp/main - --patience 300

Its report has these lines:

    1300 ms  engine is running on a provisional configuration, while waiting for dash
               drew on: brakes (1.2)
               decided: variant=EU (1 of 1)
               decided: calibration=C115 (1 of 1)

The log gets a warning `provisional`. The module votes again after each further answer, which is reported if it changes a field, and the last answer brings the rebuild. Both reports have a line such as `revised: x (was old)` or `revised: x (had no value)` for each field that differs from what the module had been running on.

A provisional configuration has no version, and is never stored or sent. To its neighbours the module is still blank, and a `set` is skipped. If the run ends that way, the module is listed as `provisional`, with its values and whom it's waiting for, and the exit code is 1 even if every value is right.

Losing power or being replaced forgets the provisional configuration and the answers, and the wait starts again. **The next one may therefore come from older copies than the last did,** if a neighbour that had offered a newer one is silent by then.

### Flash memory

Each module's flash memory is a real log in a temporary folder, which is removed afterward. A module keeps a few files open, so a vehicle of several hundred may need a higher `ulimit -n`.

A module's flash is read back when it's powered on, and when it's replaced or the run ends while it's off. If it then has less than that part stored, of its own record or of a copy, the run stops with no report and exit code 3: `peer-backup: the flash memory of a has lost what it stored`. A planned power cut or a replacement is no such loss.

## What's proved

These hold for each module, whatever it's sent:

- It writes a copy to flash before it acknowledges it, and writes a change before anyone can hear of it.
- No message, change or rebuild lowers a version that it holds. Merging two records gives one of them, whole, and never the lower version.
- It can rebuild once every neighbour has answered, and not before. Just the newest copies vote, and each neighbour has one vote. A field gets a value exactly when a strict majority of them hold it, and is otherwise undecided.
- A change has the version that it gives, or else the next. A running module refuses it exactly when it's blank, or is already at the given version or a higher one.
- It's never powered on with less than it had stored. That's checked on every read of its flash, and the proof is that no power-on gets past the check.
- A provisional configuration is what a rebuild would decide on the copies so far. Taking one touches no file, sends no message and changes nothing else in the module.

These hold for any two neighbours, after any changes, damage, failed writes, power cycles and replacements, and however messages are lost, duplicated or delayed:

- A module never goes back to a version older than one it has acknowledged, and nor does its replacement once that has a copy.
- If a neighbour had acknowledged a version when a module was replaced, the rebuild draws on that version or a newer one, unless the neighbour has been replaced too. A provisional configuration has no such guarantee.
- A rebuilt record has a higher version than each neighbour's copy, and a module never sends two different records of its own under one version.

Those three are proved by running the real rules in a model of the network and the flash (src/link_model.stet and src/module_model.stet). The model takes it that the network neither makes up nor alters a message, that a finished write is kept, that a failed write or a compaction happens whole or not at all, and that each replacement gets a high enough generation. A new kind of event has to be added to it.

Of the simulation, it's proved that a run only exits with 0 if the record that it reads for each module has exactly the right values, and its history has no skipped change that gives a version.

It isn't proved, or true, that a rebuild always brings back the right values. Nor is it proved that a module ever gets its answers, or that the program never panics. `stet prove --list-claims` lists all the claims, including smaller ones.

## What's only tested

- The real flash behaves like its model, through power cuts, a failing disk and checkpoints. A run stops for a lost flash just when something was lost, and a module that's off is read back with just the record that it stored.
- The simulation starts where the model does, and does nothing that the model can't. The rules about acknowledgments and rebuilds are checked at every step of random runs, on vehicles of several shapes and on four kinds of network.
- A scenario is read as it's written, each event comes due and reaches its module, and the history keeps all that happened.
- A blank module rebuilds as soon as it can, and all copies are of the current version once the network is quiet and every module is on.
- The simulation keeps track of the right values, and no module's decision depends on them.
- Provisional votes are taken at the right moments, and their values are never passed on. A run has the same rebuilds, versions, times, messages and exit code with or without `--patience`.
- The report and the log say what happened, including each version, skip and repair, and the exit codes other than 0 are as listed. Random runs are compared with plain models for most of that.

`stet prove` checks the proofs, and `stet test --scripts` runs the tests. The tests of the whole command are in src/command/, with a file for each subject.
