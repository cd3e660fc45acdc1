#!/bin/sh
# Has two programs save to one real file at once, kills saves, and saves to a huge sparse file.
set -e

mkdir -p tmp
folder=$(mktemp -d tmp/colleagues.XXXXXX)
sparse=$(mktemp -d /dev/shm/colleagues.XXXXXX 2>/dev/null || mktemp -d)
trap 'rm -rf "$folder" "$sparse"' EXIT
colleague=$folder/colleague
lab=$folder/lab
stet build tests/colleague.stet -o "$colleague"

# Keeping all of the tape makes a save append, and keeping little of it makes one rewrite.
all=8000000
little=1000000

expect_names() {
  found=$("$colleague" list "$1")
  [ "$found" = "$2" ] || { echo "day has \"$found\", and not \"$2\""; exit 1; }
}

# Empties the lab, and saves the recording a there unless the argument is first.
start() {
  rm -rf "$lab"
  mkdir "$lab"
  earlier=
  if [ "$1" != first ]; then earlier="$("$colleague" save "$lab" a $all a) "; fi
}

race() {
  start "$1"
  "$colleague" save "$lab" p "$2" q > "$folder/p" &
  "$colleague" save "$lab" q "$3" p > "$folder/q"
  wait $!
  winner=$(cat "$folder/p" "$folder/q")
  [ "$winner" = p ] || [ "$winner" = q ] || { echo "the saves of \"$winner\" succeeded"; exit 1; }
  expect_names "$lab" "$earlier$winner tape"
}

kill_and_save() {
  start "$1"
  "$colleague" save "$lab" p "$2" p > /dev/null &
  until [ -e "$lab/ready-p" ] || ! kill -0 $! 2> /dev/null; do :; done
  kill -9 $! 2> /dev/null || true
  wait $! 2> /dev/null || true
  [ "$("$colleague" save "$lab" q $little q)" = q ]
  "$colleague" list "$lab" | grep -qx "$earlier\(p \)\{0,1\}q tape"
}

for _ in $(seq 20); do
  race first $all $all
  race later $all $all
  race later $all $little
  race later $little $little
  kill_and_save first $all
  kill_and_save later $all
  kill_and_save later $little
done

# Few disks allow a file of 2^56 bytes, but one in memory usually does.
huge=$((1 << 56))
"$colleague" save "$sparse" a $little a > /dev/null
if ! truncate -s $huge "$sparse/day" 2> /dev/null; then
  echo "it needs a disk that allows a sparse file of 2^56 bytes" > "${SKIP_FILE:-/dev/stderr}"
  exit 0
fi

"$colleague" forge "$sparse" $huge
"$colleague" save "$sparse" b $little b > /dev/null
expect_names "$sparse" "a b tape"
