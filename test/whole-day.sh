#!/bin/sh
# Runs a whole day's recording, of 8.3 GB, through the built package. The benchmark checks every
# song, label and count of writes. Then it saves and opens a day, which needs the same memory.
set -e

free_kb=$(awk '/^MemAvailable:/ { print $2 }' /proc/meminfo 2>/dev/null || true)
if [ "${free_kb:-0}" -lt 10000000 ]; then
  echo "it needs 10 GB of free memory" > "${SKIP_FILE:-/dev/stderr}"
  exit 0
fi

folder=$(mktemp -d)
trap 'rm -rf "$folder"' EXIT
stet build bench/main.stet -o "$folder/bench"
"$folder/bench" 24
sh test/saving.sh 24
