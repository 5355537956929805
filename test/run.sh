#!/bin/sh
# Tests the output and exit codes of the built program, $PROGRAM. It runs in an empty folder.
set -eu

# Runs a command, saves what it prints in the files out and err, and checks its exit code.
expect_exit() {
  expected_code=$1
  shift
  code=0
  "$@" > out 2> err || code=$?
  if [ "$code" != "$expected_code" ]; then
    echo "$*: expected exit code $expected_code, but got $code: $(cat err)"
    exit 1
  fi
}

expect_text() {
  grep -qF -- "$2" "$1" || { echo "expected '$2' in $1, but got: $(cat "$1")"; exit 1; }
}

printf 'zone 10.0.0.0/24 Lab\n' > in
expect_exit 0 "$PROGRAM" in -o map
expect_text out '10.0.0.0/24'
test -s map/overview.png
test -s map/index.html

expect_exit 2 "$PROGRAM" in -o map
expect_text err "isn't empty"

# The smallest views, in which one address is larger than a tile.
for prefix in 32 31 30 28; do
  printf 'allow 255.255.255.255 Last\n' > last
  expect_exit 0 "$PROGRAM" last -o "tiny$prefix" --counts --view "255.255.255.$((256 - (1 << (32 - prefix))))/$prefix"
  expect_text "tiny$prefix/counts.csv" '255.255.255.255/32,1,0,0,0,0'
done

# A long input comes through a pipe in many pieces.
expect_exit 0 sh -c 'yes alert 10.0.0.7 | head -n 1000000 | "$PROGRAM" -o piped --zoom 0'
expect_text out 'alerts       1,000,000'

expect_exit 3 "$PROGRAM" in -o in/map
expect_text err "it isn't a folder"

expect_exit 2 "$PROGRAM" missing -o other
expect_text err 'no such file or folder'

expect_exit 0 "$PROGRAM" --help
expect_text out usage

# The totals are lost, but the map is finished.
expect_exit 3 sh -c '"$PROGRAM" in -o full > /dev/full'
expect_text err "territories: couldn't write to standard output"
diff -r map full

# It's the same whatever is printed, and whether the output is full, closed or read-only.
for arguments in --help 'in -o lost'; do
  for redirection in '> /dev/full' '>&-' '1< in'; do
    rm -rf lost
    expect_exit 3 sh -c "\"\$PROGRAM\" $arguments $redirection"
    expect_text err "territories: couldn't write to standard output"
  done
done

# A reader that has gone, as after `| head`, ends the run quietly.
mkfifo pipe
expect_exit 141 sh -c '"$PROGRAM" in -o unread 3<> pipe > pipe 3<&-'
test ! -s err
diff -r map unread

# A file's name is printed as in an error message, and quoted in rules.csv if CSV needs that.
check_name() {
  name=$(printf "$1")
  rm -rf named
  printf 'allow 10.0.0.0/24\ndeny 10.0.0.9\n' > "$name"
  expect_exit 0 "$PROGRAM" "$name" --first-match -o named --zoom 0
  test "$(tail -n 1 out)" = "$2:2: deny is overruled by $2:1"
  printf "$3,1,allow,live,256,0,\n$3,2,deny,overruled,0,0,$4\n" > rows
  tail -n +2 named/rules.csv | cmp - rows
  echo 'permit' > "$name"
  expect_exit 1 "$PROGRAM" "$name" --first-match -o refused
  expect_text err "territories: $2:1: "
}

check_name 'a b' 'a b' 'a b' 'a b:1'
check_name 'a,b' 'a,b' '"a,b"' '"a,b:1"'
check_name 'a"b' 'a"b' '"a""b"' '"a""b:1"'
check_name 'a\nb' 'a\x0ab' '"a\nb"' '"a\nb:1"'
check_name 'a\rb' 'a\x0db' '"a\rb"' '"a\rb:1"'
check_name 'a\377b' 'a\x{ff}b' 'a\377b' 'a\377b:1'
