#!/bin/sh
# Runs the built program, $PROGRAM, on a wide cluster and on a long night.
set -eu

{
  echo "servers $(seq -f 'db%g' -s ' ' 500)"
  echo "monitors $(seq -f 'm%g' -s ' ' 25)"
  printf 'acks 250\nat 1s crash db1\nend 5s\n'
} > wide
"$PROGRAM" run wide > out
[ "$(grep -c 'is rewired beneath db2$' out)" = 498 ]
grep -q 'db2 holds them all' out

printf 'servers a b c\nmonitors m n o\nat 3h crash a\nend 4h\n' > long
"$PROGRAM" run long > out
grep -q 'b  is promoted in epoch 1, holding e0:1-215999$' out
grep -q 'b holds them all' out

# Half of the wide cluster is rebuilt at once.
{
  cat wide
  seq -f 'at 0s stray db%g' 251 500
  seq -f 'at 4s rebuild db%g' 251 500
} > rebuilds
"$PROGRAM" run rebuilds > out
[ "$(grep -c 'is rebuilt beneath db2, and quarantines 1 stray local write$' out)" = 250 ]
[ "$(grep -c '^  db[0-9]*: 1 stray local write$' out)" = 250 ]
tail -n 1 out | grep -q '^The last was at 4\.9'

# Every server is preferred, last first, and the best 249 are passed over.
{
  cat wide
  echo "prefer $(seq -f 'db%g' -s ' ' 500 -1 1)"
  echo "never-promote $(seq -f 'db%g' -s ' ' 252 500)"
} > preferences
"$PROGRAM" run preferences > out
grep -q "chose db251 in epoch 1, as it's preferred:$" out
[ "$(grep -c 'is rewired beneath db251$' out)" = 498 ]
grep -q 'db251 holds them all' out

# Most of the monitors have no link to the first 200 replicas.
{
  cat wide
  for monitor in $(seq 13 25); do seq -f "at 0s cut m$monitor db%g" 2 201; done
} > unreachable
"$PROGRAM" run unreachable > out
grep -q 'chose db202 in epoch 1, as the first fit server' out
[ "$(grep -c "^  db[0-9]*: passed over, as most monitors haven't heard from it$" out)" = 200 ]
[ "$(grep -c 'is rewired beneath db202$' out)" = 498 ]
