#!/bin/sh
# Runs the built program, $PROGRAM.
set -eu

echo 'a . A' | "$PROGRAM" > out
grep -qF 'a  .  A' out
