#!/bin/sh
# Tries the built program, $PROGRAM. It runs in an empty folder.
set -eu

printf 'servers a b c\nmonitors m\nat 1s crash a\n' > crash
"$PROGRAM" run crash > out
grep -q 'b  is promoted' out
"$PROGRAM" run - < crash | diff out -

code=0
"$PROGRAM" run missing 2> err || code=$?
[ "$code" = 2 ]
grep -q 'no such file or folder' err
