#!/bin/sh
# Tries the record of the built program, $PROGRAM, on real disks, from other folders and at full size.
set -eu
. "$(dirname "$0")/helpers.sh"

watcher=
far=$(mktemp -d -p /dev/shm 2> /dev/null || mktemp -d)  # This is usually another file system.
trap '[ -z "$watcher" ] || kill "$watcher"; rm -rf "$far"' EXIT
mkdir -p conf/in elsewhere
printf 'watch in\nsettle 0s\nrule far\nname *.txt\nmove %s\nrule near\nmove out\n' "$far" > conf/rules

# Odd and long names come back exactly, from either disk, while watch is running in another folder.
odd=$(printf 'caf\351\n"')
long=$(printf '%0251d.txt' 0)
echo odd > "conf/in/$odd"
echo long > "conf/in/$long"
before=$(stat -c '%n %s %y' conf/in/*)
(cd conf && "$PROGRAM" run rules > /dev/null)
"$PROGRAM" watch "$PWD/conf/rules" > log &
watcher=$!
cd elsewhere
expect_words "$("$PROGRAM" history ../conf/rules | head -n 1)" "1 ../conf/in/$long -> $far/$long (rule \"far\")"
"$PROGRAM" undo ../conf/rules > /dev/null
cd ..
touch conf/in/new
eventually grep -q 'in/new ->' log
[ "$(stat -c '%n %s %y' conf/in/*)" = "$before" ] || fail "they didn't come back and stay"
expect_words "$(wc -l < log) $(ls -A "$far")" 1

# It files one once that's released.
expect_words "$("$PROGRAM" release conf/rules 1)" "conf/in/$long is released"
touch conf/in/.nudge
eventually grep -qF "$far/$long" log
kill "$watcher"
wait "$watcher" || true
watcher=

# A rule that files the rules file itself can be undone.
mkdir self
printf 'watch .\nsettle 0s\nrule all\nmove out\n' > self/rules
"$PROGRAM" run self/rules > /dev/null
expect_words "$("$PROGRAM" undo self/rules)" 'self/out/rules -> self/rules (undo 1)'

# A link shares the record, wherever the two are moved together. A hard link doesn't, and nor does a pipe.
mkdir -p "tree/$odd" tree/home/in
printf 'watch in\nsettle 0s\nrule all\nmove out\n' > "tree/$odd/rules"
ln -s "../$odd/rules" tree/home/link
ln "tree/$odd/rules" tree/home/twin
touch tree/home/in/a
"$PROGRAM" run tree/home/link > /dev/null
mv tree moved
expect_words "$("$PROGRAM" history moved/home/twin)" ''
(cd "moved/$odd" && expect_words "$("$PROGRAM" undo rules)" '../home/out/a -> ../home/in/a (undo 1)')
expect_words "$("$PROGRAM" run moved/home/link)" 'moved/home/in/a stays: move 1 was undone'
expect_words "$(echo "watch $PWD/moved/home/in" | "$PROGRAM" explain /dev/stdin | cut -d : -f 2)" 'no rule matches'

# A thousand files that were all given one name get their own names back.
mkdir many many/in
cd many
printf 'watch in\nsettle 0s\nrule all\nmove out\nrename scan.pdf\n' > rules
(cd in && seq 1000 | while read -r name; do echo "$name" > "$name"; done)
"$PROGRAM" run rules > /dev/null
"$PROGRAM" undo rules > /dev/null
expect_words "$(cd in && grep '' * | grep -c '^\(.*\):\1$') $(ls out)" 1000
expect_words "$("$PROGRAM" run rules | grep -c 'was undone$')" 1000

# A move's line can be repeated, which makes 100,000 moves quickly. A run then takes about a third of
# a second, and this limit leaves room for a busy machine.
{ head -n 1 .rules.moves; yes "$(sed -n 2p .rules.moves)" | head -n 100000; } > long
mv long .rules.moves
rm in/*
touch in/last
timeout 4 "$PROGRAM" run rules > /dev/null
expect_words "$("$PROGRAM" history rules | tail -n 1)" '100001 in/last -> out/scan.pdf (rule "all")'
expect_words "$("$PROGRAM" undo rules)" 'out/scan.pdf -> in/last (undo 100001)'
