#!/bin/sh
# The self-test has to agree with how the running kernel was built.
set -e

if [ ! -r /proc/config.gz ]; then
  echo "the kernel doesn't show its configuration" > "$SKIP_FILE"
  exit 0
fi

if zcat /proc/config.gz | grep -q '^CONFIG_MEM_SOFT_DIRTY=y'; then expected=0; else expected=3; fi
code=0
"$PROGRAM" self-test || code=$?
[ "$code" = "$expected" ]
