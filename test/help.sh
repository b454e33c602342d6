#!/bin/sh
# The help describes --round. Asking for it ends the program, so src/main.tests can't.
set -e
help=$("$PROGRAM" --help)
echo "$help" | grep -e '--round MINUTES .*round each date up.*1 to 120'
