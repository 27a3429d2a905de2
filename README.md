# peer-backup

Vehicle modules keep versioned copies of their neighbours' configuration. When one is replaced, the blank module asks its neighbours for their copies, and rebuilds each field by majority among those of the newest version. This program has the rules that each module follows (src/node.stet), and a command that runs such modules on a simulated network that loses, duplicates and delays messages.

## Running it

    stet build
    tmp/main examples/workshop.txt
    tmp/main examples/damage.txt
    tmp/main examples/workshop.txt --random 50 --loss 30 --seed 7

The report goes to standard output, and a log of the rebuilds to standard error. This is part of the report for examples/damage.txt:

    1100 ms  body was replaced with a blank module
    1139 ms  body rebuilt its configuration, as version 2.1
               drew on: engine (1.2), brakes (1.2), dash (1.2)
               decided: variant=estate (2 of 3)
               decided: tow_hitch=on (3 of 3)
               undecided: roof (engine has fixed, brakes has soft, dash has panoramic)

Version 2.1 is the first record of the second part that has been fitted in that place.

| Option | What it sets | Default |
|-|-|-|
| `--loss PERCENT` | how many messages are lost, up to 99 | 10 |
| `--duplicates PERCENT` | how many of the rest arrive twice | 10 |
| `--delay MS` | the longest that a message takes | 20 |
| `--random N` | how many random changes, power cuts, damaged copies and replacements to add | 0 |
| `--seed N` | the random choices, so that a run can be repeated | 1 |

It exits with 0 if every module ends with all of its fields, 1 if one is still blank or has an undecided field, 2 for a bad scenario or option, and 3 if the disk or the output fails.

Each module's flash memory is a real log in a temporary folder, which is removed afterward. A module keeps a few files open, so a vehicle of several hundred may need a higher `ulimit -n`.

## Scenarios

A scenario is a file, or `-` for standard input. Words are separated by spaces, `#` starts a comment, and times are in simulated milliseconds. Declare a module or a link before the lines that use it.

| Line | Meaning |
|-|-|
| `module NAME FIELD=VALUE...` | A module, with its factory configuration. |
| `link NAME NEIGHBOUR...` | NAME and each NEIGHBOUR keep copies of each other. Every module needs a link. |
| `at TIME set NAME FIELD=VALUE...` | The module's configuration changes. |
| `at TIME off NAME` | It's powered off. |
| `at TIME off NAME before-write` | It loses power during its next update, just before storing it. |
| `at TIME off NAME after-write` | The same, once it has stored the update and before it can tell anyone. |
| `at TIME on NAME` | It's powered on. If it was still to lose power, that's called off. |
| `at TIME replace NAME` | It's replaced with a blank module, which is on. |
| `at TIME damage NAME OWNER FIELD=VALUE...` | Its copy of OWNER's configuration gets wrong values, under the same version. |

## What's proved

- Merging two records gives one of them, whole, and never the lower version.
- No message, change or rebuild lowers a version that a running module holds.
- A module only acknowledges a version that it holds, and only holds a record from a message after writing it to flash. If it has a copy of a neighbour and its flash works, it acknowledges every update from that neighbour.
- Of the records that are read from flash at power-on, a module starts with the newest for each owner, whole.
- A blank module rebuilds when every neighbour has answered, and not before. Just the offered copies of the newest version vote, once each. A field gets a value exactly when a strict majority of those hold it, and is otherwise listed as undecided.

## What's only tested

- That flash gives back what was written, after a power cut at any point, a failing disk or a compaction. Rule 1 of NOTES.md rests on this across a power cycle, and is also checked at every step of random runs.
- Whatever takes several modules: a replacement never holds an older copy than its predecessor acknowledged, a rebuild is as new as anything that a surviving neighbour had acknowledged, and all copies are of the current version once the network is quiet and every module is on.
- The simulation that drives the modules, reading scenarios, the report and the log.
