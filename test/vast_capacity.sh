#!/bin/sh
# Fails if claims can stop a program whose heap was made. Running out of memory ends the process, so
# this has to watch from outside.

mkdir -p tmp
stet build tests/mostly_claims.stet --dev -o tmp/mostly_claims || exit 1

ending_with() {
  case $(tmp/mostly_claims "$1" 2>&1) in
    *"stored the bytes"*) echo "finished" ;;
    *"made the heap"*) echo "stopped after new" ;;
    *"ran out of memory"*) echo "stopped in new" ;;
    *) echo "didn't run" ;;
  esac
}

expect() {
  ending=$(ending_with "$1")
  [ "$ending" = "$2" ] || { echo "With a capacity of $1, the program $ending."; exit 1; }
}

expect $((1 << 30)) "finished"

# No process has this much address space.
expect $((1 << 48)) "stopped in new"
