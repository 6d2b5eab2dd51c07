#!/bin/sh
# Plays the built program, $PROGRAM, through a pipe.
set -eu

printf 'chart\nquit\n' | "$PROGRAM" > out
grep -q '@ Aldermouth' out
