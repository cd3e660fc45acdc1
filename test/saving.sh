#!/bin/sh
# Saves an hour's recording to a real file, and opens and edits it in later runs. The benchmark
# checks every song and label, and how much was written. Its argument is another number of hours.
set -e
hours=${1:-1}

mkdir -p tmp
free_kb=$(df -Pk tmp | awk 'NR == 2 { print $4 }')
if [ "$free_kb" -lt $((hours * 500000)) ]; then
  echo "it needs $((hours * 500)) MB of free disk space" > "${SKIP_FILE:-/dev/stderr}"
  exit 0
fi

folder=$(mktemp -d tmp/saving.XXXXXX)
trap 'rm -rf "$folder"' EXIT
stet build bench/saving.stet -o "$folder/saving"
for step in record cut check; do
  "$folder/saving" "$step" "$folder" "$hours"
done
