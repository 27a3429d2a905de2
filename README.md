# peer-backup

Vehicle modules keep versioned copies of their neighbours' configuration. When one is replaced, the blank module asks its neighbours for their copies, and rebuilds each field by majority among those of the newest version. This program has the rules that each module follows (src/node.stet), and a command that runs such modules on a simulated network that loses, duplicates and delays messages.

## Running it

    stet build
    tmp/main examples/workshop.txt
    tmp/main examples/damage.txt
    tmp/main examples/workshop.txt --random 50 --loss 30 --seed 7

The report goes to standard output, and a log of the rebuilds and skipped versions to standard error. This is part of the report for examples/damage.txt:

    1100 ms  body was replaced with a blank module
    1139 ms  body rebuilt its configuration, as version 2.1
               drew on: engine (1.2), brakes (1.2), dash (1.2)
               decided: variant=estate (2 of 3)
               decided: tow_hitch=on (3 of 3)
               undecided: roof (engine has fixed, brakes has soft, dash has panoramic)

Version 2.1 here is the first record of the second part that has been fitted in that place. The 2 is the part's generation, which it's told when it's fitted. The simulation counts them, and counts on from any later generation that a change has given: after `set body as 3.7 ...`, a replacement rebuilds as 4.1. A real vehicle needs a source for generations that are above all that have been used in that place, such as the time of fitting.

A rebuild can bring back a value that's out of date or damaged. The modules can't know that, but the simulation does. A field's *right value* is the one in its `module` line, until a change to that field is stored, which the report shows as `changed to version`. A rebuild's report ends with a line such as `wrong: x=old (should be new)` for each decided field that doesn't have its right value, and the log gets a warning for each. Under "At the end", a module that still holds such values gets `(wrong: x, y)`.

A damaged copy is repaired if its owner's record arrives again, as it does at the start of a run and after the owner is powered on. When a module stores its neighbour's record over a different copy of the same version, the report says `b repaired its copy of a (1.1)`, before any other line that the message brings. There's no such line for a `damage` event, a newer version or a write that's cut `before-write`, and repairs aren't logged.

If a `set` that gives a version is skipped, for any reason, the run fails, even if that version is stored later. Each one gets a line such as `Skipped: a as 2.1, at 1000 ms` just above `Messages:`, in the order that they happened, and a warning `skipped` in the log. A plain `set` that's skipped doesn't count, and nor does a change that's cut `before-write`.

| Option | What it sets | Default |
|-|-|-|
| `--loss PERCENT` | how many messages are lost, up to 99 | 10 |
| `--duplicates PERCENT` | how many of the rest arrive twice | 10 |
| `--delay MS` | the longest that a message takes | 20 |
| `--random N` | how many random changes, power cuts, damaged copies and replacements to add | 0 |
| `--seed N` | the random choices, so that a run can be repeated | 1 |
| `--patience MS` | how long a blank module waits before it takes a provisional configuration, from 0 to 4294967295 | it takes none |

| Exit code | Meaning |
|-|-|
| 0 | Every module ends with the right value in every field, and no change that gives a version was skipped. |
| 1 | Such a change was skipped, or a module is still blank or provisional, or has an undecided field or a wrong value. |
| 2 | The scenario or an option is bad. |
| 3 | The disk failed, a module's flash memory lost what it stored, or the report couldn't be written. That doesn't cover the log: one that can't be written leaves the exit code as it is. |

Each module's flash memory is a real log in a temporary folder, which is removed afterward. A module keeps a few files open, so a vehicle of several hundred may need a higher `ulimit -n`.

A module's flash is read back when it's powered on, and when it's replaced or the run ends while it's off. If it then has less than that part stored, of its own record or of a copy, the run stops with no report and exit code 3: `peer-backup: the flash memory of a has lost what it stored`. A planned power cut or a replacement is no such loss.

## Provisional configurations

A rebuild waits for every neighbour, since a silent one may hold the newest copy. `--patience MS` gives the module something to run on meanwhile. Once it has been on for that long, and at least half of its neighbours have offered a copy, it votes on those just as a rebuild does. This is the workshop example without its last line, so the dashboard stays off:

    grep -v 'on dash' examples/workshop.txt | tmp/main - --patience 300

    1300 ms  engine is running on a provisional configuration, while waiting for dash
               drew on: gearbox (1.2), brakes (1.2), body (1.2)
               decided: variant=EU6-20T (3 of 3)
               decided: calibration=C115 (3 of 3)
               decided: start_stop=on (3 of 3)

The log gets a warning `provisional`. The module votes again after each further answer, which is reported if it changes a field, and the last answer brings the rebuild. Both reports have a line such as `revised: x (was old)` or `revised: x (had no value)` for each field that differs from what the module had been running on.

A provisional configuration has no version, and is never stored or sent. To its neighbours the module is still blank, and a `set` is skipped. If the run ends that way, the module is listed as `provisional`, with its values and whom it's waiting for, and the exit code is 1 even if every value is right.

Losing power or being replaced forgets the provisional configuration and the answers, and the wait starts again. **The next one may therefore come from older copies than the last did,** if a neighbour that had offered a newer one is silent by then.

## Scenarios

A scenario is a file, or `-` for standard input. Words are separated by spaces, and times are in simulated milliseconds. A `#` starts a comment only at the start of a word, so `part=AB#12` is read whole. Quotes mean nothing, so a value can't have a space: `x="Golf #7"` gives `x` the value `"Golf`, and the rest is a comment. Only a line feed ends a line, so U+2028, U+0085, a form feed or a vertical tab in a comment is part of that comment. A line may end with carriage returns, but one that has any word after a carriage return, even in a comment, is refused. Declare a module or a link before the lines that use it.

| Line | Meaning |
|-|-|
| `module NAME FIELD=VALUE...` | A module, with its factory configuration. |
| `link NAME NEIGHBOUR...` | NAME and each NEIGHBOUR keep copies of each other. Every module needs a link. |
| `at TIME set NAME FIELD=VALUE...` | The module's configuration changes, and gets the next version. |
| `at TIME set NAME as VERSION FIELD=VALUE...` | The same, but it gets VERSION: two numbers from 1 to 4294967295, as in `1.7`. It's skipped if the module is already at that version or a higher one, which fails the run. |
| `at TIME off NAME` | It's powered off. |
| `at TIME off NAME before-write` | It loses power during its next update, just before storing it. |
| `at TIME off NAME after-write` | The same, once it has stored the update and before it can tell anyone. |
| `at TIME on NAME` | It's powered on. If it was still to lose power, that's called off. |
| `at TIME replace NAME` | It's replaced with a blank module, which is on. |
| `at TIME damage NAME OWNER FIELD=VALUE...` | Its copy of OWNER's configuration gets wrong values, under the same version. |

## What's proved

It isn't proved, or true, that a rebuild always brings back the right values. A damaged copy keeps its version and can win a vote, and a change that no neighbour offers is lost.

Of each module:

- Merging two records gives one of them, whole, and never the lower version.
- No message, change or rebuild lowers a version that a running module holds.
- All that a module stores from a message is that message's record, whole, under its sender's name.
- A module writes a copy to flash before it acknowledges it. Once it has a copy of a neighbour, it acknowledges every update from that neighbour, unless its flash fails.
- A module answers a neighbour's request with just its copy of that neighbour, and its own record.
- A change has just the version that it gives, or else the next one. It has the given values, and keeps the other fields. It's written to flash first, and if that fails, the running module is as it was.
- A running module refuses a change exactly when it's blank, or is already at the given version or a higher one. The simulation skips such a change first, by a check of its own, which is only tested.
- A replacement's generation is above its predecessor's, and above the generation in its predecessor's last version.
- A blank module can rebuild once every neighbour has answered, and not before. It draws on nothing older than any copy that it has been offered since it was powered on, whatever order the answers came in. Late answers to its predecessor don't count.
- In a rebuild, just the copies of the newest version vote, and each neighbour has one vote. A field gets a value exactly when a strict majority of those hold it, and is otherwise listed as undecided. The module saves just those values, as its generation's first version.
- Of the records that are read from its flash at power-on, however many there are, a module starts with the newest for each owner, whole. Of two with one version, it has the later.
- Whatever happens to its flash, a part never runs on less than it had stored: it's powered on with each record that it had, or a newer version. That's checked on every read of the flash, and it's proved that no power-on gets past the check.
- A checkpoint, which replaces the flash's log to save space, is given every record that the module holds, and nothing else. A record's bytes read back as that record.

Of a provisional configuration:

- A vote gives a module one exactly when it's blank, its patience is over, a neighbour is still silent and at least half of them have offered a copy. It's what a rebuild would decide on those copies, so a strict majority of the newest ones hold each value. That the simulation calls for a vote at the right moments is only tested.
- Taking or revising one touches no file, sends no message and sets no timer. It changes nothing else in the module. That the simulation never passes its values on afterward is only tested.
- No message or change alters it, except that a rebuild or a power cut ends it. A module is powered on without one.
- The comparison that finds revised fields lists each field that differs, with what it was, and no other field.

Of any two neighbours in a vehicle of any size, after any changes (with any versions), damaged copies, failed writes, power cycles and replacements, and however messages are lost, duplicated or delayed:

- A module never goes back to a version older than one it has acknowledged, even after a power cycle. Nor is a replacement's copy ever older than what its predecessors acknowledged.
- If a neighbour had acknowledged a version when a module was replaced, the rebuild draws on that version or a newer one, unless the neighbour has been replaced too. An update that was still on its way may be lost, even if it's acknowledged afterward (see NOTES.md). A provisional configuration has no such guarantee, and may come from older copies.
- A rebuilt record has a higher version than each neighbour's copy, and than each copy that it drew on.
- A module never sends a neighbour two different records of its own under one version.

Of the simulation's verdict, given its right values:

- A run only gets exit code 0 if each module's own record ends with exactly its right values, and its history has no skipped change that gives a version.
- Each such change that comes due goes into the history: as stored under that version, as skipped, or as a loss of power. That every event comes due, and that the history keeps all its notes, are only tested.
- The comparison that finds wrong values lists each field that has a value other than the right one, and no other field.

### Where the proofs stop

- Reading a scenario's `set` line, and handing its version and values to the module, are only tested.
- A replacement's generation and the exit code both rely on the simulation fetching a module's own record, from its flash if it's off. What it fetches is checked to be no older than what the module had stored. That it's just that record is only tested.
- The proofs about two neighbours run the real rules in a model, src/link_model.stet, which lists all that can happen to them. A new kind of event, or a new way for a module to change, has to be added there. The model takes it that each replacement is given a higher generation than its predecessor and that part's record, and that the network neither makes up nor alters a message.
- They also use a model of the flash, in src/module_model.stet: a write that returns is kept, one that fails is kept whole or not at all, and a compaction happens whole or not at all.
- The proofs about the real flash end where records are handed to the log library, server/wal. At power-on, it's proved that each record which the library reads back is collected, and that the module starts from all that's in the collection. That nothing alters the collection in between (in `replay_log`) is only tested.
- Nothing is proved about whether a module ever gets its answers, or about the program never panicking. Indexes and overflow are checked at run time where the compiler can't rule them out.

## What's only tested

- That the real flash behaves like its model, and gives back what was written after a power cut at any change to the disk, a failing disk or a checkpoint. Logs of small entries are read back at every length, up to a checkpoint and past it.
- That a run stops, with that message, just when a flash has lost something. Logs are cut short, altered, removed and rolled back during random runs, which are compared with unharmed ones.
- That the simulation starts where the model does, does nothing that the model can't, and has a blank module rebuild as soon as it can. The rules about acknowledgments and rebuilds are checked at every step of random runs, on vehicles of two to eight modules in several shapes, and on four kinds of network.
- That the report has each repair and no other. Every copy is compared before and after each step of random runs.
- That all copies are of the current version once the network is quiet and every module is on.
- Reading scenarios, apart from a proof that each link goes both ways between two different modules.
- That the simulation keeps track of the right values.
- The versions in the report, and which changes are skipped for theirs. They're compared with a plain model, on random runs whose changes give versions of any generation.
- That a run goes the same way whatever the simulation takes the right values to be.
- When provisional votes are taken, in what order, and what's reported of them. Random runs are compared with a plain model that looks at every module in every millisecond.
- That a whole run has the same rebuilds, versions, times, messages, flash contents and exit code with or without `--patience`.
- The text of the report and the log, and exit codes other than 0. They're compared with a plain count of the votes on generated copies, and with a plain model of the right values and the skipped versions on random runs.
