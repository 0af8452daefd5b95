#!/bin/sh
# About as many rays are planted in each read, so read 2 mustn't list many more than read 3.
set -eu

shape='--width 2048 --height 2048 --channels 32'
for sky in 100 200 400 1200; do
  "$PROGRAM" simulate - $shape --reads 4 --sky $sky | "$PROGRAM" pack - - $shape > packed
  "$PROGRAM" rays packed > rays
  second=$(grep -c '^2,' rays)
  third=$(grep -c '^3,' rays)
  if [ "$second" -gt $((2 * third)) ] || [ "$third" -gt $((2 * second)) ]; then
    echo "a sky of $sky lists $second rays in read 2, and $third in read 3"
    exit 1
  fi
done
