#!/bin/sh
# Runs a vehicle of 100 modules with 20 fields each through 1,000 random incidents, on real files.
set -eu

for i in $(seq 0 99); do echo "module m$i $(seq -f 'field%g=factory' -s ' ' 1 20)"; done > vehicle
for i in $(seq 0 99); do echo "link m$i m$(((i + 1) % 100)) m$(((i + 2) % 100))"; done >> vehicle

"$PROGRAM" vehicle --random 1000 --loss 30 > out 2> err

# Every module ends up on and with a version, and each rebuild is both reported and logged.
[ "$(grep -c '^m[0-9]* *on *[0-9]' out)" = 100 ]
rebuilds=$(grep -c 'rebuilt its configuration' out)
[ "$rebuilds" -gt 100 ]
[ "$rebuilds" = "$(grep -c '^info: rebuilt' err)" ]

# A patience adds provisional configurations, and changes no rebuild and no message.
"$PROGRAM" vehicle --random 1000 --loss 30 --patience 0 > patient_out 2> patient_err
provisional=$(grep -c 'running on a provisional' patient_out)
[ "$provisional" -gt 100 ]
[ "$provisional" = "$(grep -c '^warn: provisional' patient_err)" ]
[ "$(grep '^info: rebuilt' patient_err)" = "$(grep '^info: rebuilt' err)" ]
[ "$(sed -n '/^At the end/,$p' patient_out)" = "$(sed -n '/^At the end/,$p' out)" ]
