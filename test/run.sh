#!/bin/sh
# Tries the built program, $PROGRAM, on a real disk, with real writers, links and signals.
set -eu
. "$(dirname "$0")/helpers.sh"

watcher=
far=$(mktemp -d -p /dev/shm 2> /dev/null || mktemp -d)  # This is usually another file system.
trap '[ -z "$watcher" ] || kill "$watcher"; rm -rf "$far"' EXIT
export TZ=UTC-2
mkdir in out outside
cat > rules <<END
watch in
settle 1s
rule pictures
  begins-hex 89 50 4e 47
  move $far/{year}-{month}-{day}
rule by sender
  name from-*-*
  move out/{1}
rule the rest
  move out
END

# A move to another disk keeps the bytes, the time and a private mode, and uses the local date.
printf '\211PNG secret' > in/picture
chmod 600 in/picture
touch -d '2020-12-31 23:00 UTC' in/picture

# Odd names are filed too, while anything but a regular file stays.
odd=$(printf 'caf\351\n.txt')
long=$(printf '%0251d.txt' 0)
echo odd > "in/$odd"
echo long > "in/$long"
echo older > "out/$long"
echo new > in/dangling
ln -s /nowhere out/dangling
mkfifo in/pipe
ln -s ../rules in/link

"$PROGRAM" explain rules > planned
"$PROGRAM" run rules > moved
grep -F -- ' -> ' planned | diff - moved
expect_words "$(stat -c '%a %Y %s' "$far/2021-01-01/picture")" '600 1609455600 11'
expect_words "$(cat "out/$odd" "out/$long" out/0*' (2).txt' 'out/dangling (2)')" 'odd older long new'
expect_words "$(ls in)" 'link pipe'

# A name can't lead out of its rule's folder, by dots or by a link.
ln -s ../outside out/trap
touch in/from-trap-1 in/from-..-1
code=0
"$PROGRAM" run rules > moved || code=$?
expect_words "$code $(ls outside) $(LC_ALL=C ls in)" '1 from-..-1 from-trap-1 link pipe'
rm in/from-*

# What a crash left hidden is brought back and filed, and paused downloads stay.
mkdir paused
printf 'watch paused\nsettle 0s\nrule all\nmove %s/all\n' "$far" > paused-rules
echo first > paused/.filer-moving-0123456789abcdef-a.txt
echo second > paused/a.txt
(cd paused && touch .own a.iso a.iso.st b.zip b.zip.lftp-pget-status c.txt c.txt.crswap game.st)
"$PROGRAM" run paused-rules > moved
expect_words "$(cat "$far/all/a (2).txt" "$far/all/a.txt" "$far/all/game.st")" 'first second'
expect_words "$(LC_ALL=C ls -A paused)" '.own a.iso a.iso.st b.zip b.zip.lftp-pget-status c.txt c.txt.crswap'

# A file hasn't settled while its modification time keeps being put back. The long wait leaves
# room for a slow machine to hold up the writer.
printf 'watch fixed\nsettle 3s\nrule all\nmove out\n' > slow-rules
mkdir fixed
printf 0 > fixed/image
touch -r rules fixed/image
"$PROGRAM" run slow-rules > verdict &
watcher=$!
while kill -0 "$watcher" 2> /dev/null && [ ! -s verdict ]; do
  touch -c -r rules fixed/image
  sleep 0.1
done
wait "$watcher"
watcher=
expect_words "$(cat verdict)" "fixed/image stays: it's still changing"

# Both explain and run say so if a file is open for writing.
exec 3> fixed/image
for command in explain run; do
  expect_words "$("$PROGRAM" "$command" slow-rules)" 'fixed/image stays: a program has it open for writing'
done
exec 3>&-

# The watcher leaves a stalled writer's file and a file with a companion, until they're finished.
"$PROGRAM" watch rules > log &
watcher=$!
exec 3> in/stalled
echo first >&3
touch in/film.mkv.aria2 in/film.mkv in/note
eventually test -e out/note
sleep 2
expect_words "$(ls in)" 'film.mkv film.mkv.aria2 link pipe stalled'
echo second >&3
exec 3>&-
rm in/film.mkv.aria2
eventually test -e out/film.mkv
eventually grep -qF 'in/stalled -> out/stalled (rule "the rest")' log
expect_words "$(cat out/stalled)" 'first second'

kill "$watcher"
code=0
wait "$watcher" || code=$?
watcher=
expect_words "$code" 143
