# Notes

## Open questions about the spec
- **Who votes?** SPEC.md says both "majority among the newest versions offered" and "a strict majority of the offered copies". They differ when one neighbour has version 3 and two still have version 2. Here only the copies of the newest version vote, since older ones would bring back a value that was replaced, and mix versions. So a single newest copy decides alone, even if it's damaged.
- **How long does a blank module wait?** Until every neighbour has answered, since a silent one may hold the only copy of the newest version. So a neighbour that stays off holds up the rebuild until it's powered on or replaced.
- **How does a replacement avoid reusing a version number?** Its predecessor's last update may still be on its way. Here each part is told its generation when it's fitted, which is higher than that of every earlier part in that place. The simulation counts them. A real vehicle would need a source for that number, such as the time of fitting.

## Rules that must always hold
1. A module never goes back to a version older than one it has acknowledged, even after a power cycle.
2. A module stores a copy before it acknowledges it.
3. A rebuilt field has the value that a strict majority of the newest offered copies hold.
4. A field with no majority is reported as undecided, and never guessed.
5. Merging two records keeps the one with the higher version, whole. Fields of different versions are never mixed.
6. A rebuild never draws on an older version than one that a neighbour still in the vehicle had acknowledged when the module was replaced.
