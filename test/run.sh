#!/bin/sh
# The built program explains itself, and refuses to start without its files.
set -eu

"$PROGRAM" --help | grep -q usage

code=0
"$PROGRAM" --site missing.json --table missing.csv --out records 2> err || code=$?
[ "$code" = 2 ]
grep -q missing.json err
