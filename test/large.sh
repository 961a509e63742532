#!/bin/sh
# Runs each command of the built program, $PROGRAM, with 300 rules and thousands of namesakes.
set -eu

mkdir in
{
  printf 'watch in\nsettle 0s\n'
  for n in $(seq 298); do
    printf 'rule %s\nname *sender%s*-????-*.pdf\nsize < %skB\nage < %sd\nkeep\n' "$n" "$n" "$n" "$n"
  done
  printf 'rule scans\nname scan*\nmove out\nrename scan.pdf\n'
  printf 'rule late\nname scan-*-*-*-*.pdf\nkeep\n'
} > rules
(cd in && seq -f 'scan%g' 2000 | while read -r name; do echo "$name" > "$name"; done)

"$PROGRAM" check rules > warnings && exit 1
grep -q '"late" never wins: it.s always beaten by rule "scans"$' warnings
[ "$(wc -l < warnings)" = 1 ]

"$PROGRAM" explain rules > planned 2> /dev/null
"$PROGRAM" run rules > moved 2> /dev/null
diff planned moved
[ -z "$(ls in)" ]
[ -e 'out/scan (2000).pdf' ]
[ "$(cat out/* | sort -u | wc -l)" = 2000 ]

# Every command checks the rules first, so that has to be quick for long patterns and signatures.
repeat() { printf "%$2s" '' | tr ' ' "$1"; }
cat > rules <<END
watch in
rule dated
  name *????-??-??* | *_????????_??????.* | ????????-????-????-????-????????????.*
  keep
rule videos
  name *-???????????.mp4 | * [???????????].*
  keep
rule hashed
  name *-$(repeat '?' 32).*
  keep
rule seven fields
  name *-*-*-*-*-*-*.*
  keep
END
timeout 8 "$PROGRAM" check rules > warnings
{
  printf 'watch in\nrule disc images\nbegins-hex %s 4344303031\nkeep\n' "$(repeat '?' 65538)"
  for n in $(seq 50); do printf 'rule %s\nname *.%s\nkeep\n' "$n" "$n"; done
} > rules
timeout 8 "$PROGRAM" check rules > warnings

# The same goes for a long list of exceptions, and 300 rules that each have some.
{
  printf 'watch in\nsettle 0s\nrule papers\nname *.pdf\nmove papers\n'
  seq -f 'except *statement-%g-*' 1000
  for n in $(seq 298); do
    printf 'rule %s\nname *.%s\nexcept *draft* | ????-??-?? * | *-%s.*\nkeep\n' "$n" "$n" "$(repeat '?' 32)"
  done
  printf 'rule statements\nname *.pdf\nmove statements\n'
} > rules
timeout 8 "$PROGRAM" check rules > warnings
(cd in && seq -f 'statement-%g-.pdf' 2000 | xargs touch)
"$PROGRAM" run rules > moved
[ "$(ls papers | wc -l) $(ls statements | wc -l)" = '1000 1000' ]
[ -e statements/statement-1000-.pdf ]

# Companions that appear in the middle of a long run make their files stay, and keep their names free.
# The rule's long title fills the pipe, so the run can't end before it's been stopped.
printf 'watch in\nsettle 0s\nrule %0500d\nmove out\n' 0 > rules
(cd in && seq -f '%g.zip' 1000 2999 | xargs touch)
mkfifo pipe
"$PROGRAM" run rules > pipe &
filer=$!
trap 'kill -KILL "$filer" 2> /dev/null || true' EXIT
exec 3< pipe
read -r _ <&3
kill -STOP "$filer"
set -- $(ls in | head -n 6)
touch "in/${4%.zip}.Tag.zip.part" "in/$5.PART" "out/${6%.zip}.Tag.zip.part"
kill -CONT "$filer"
cat <&3 > moved
wait "$filer"
trap - EXIT
[ "$(LC_ALL=C ls in | xargs)" = "${4%.zip}.Tag.zip.part $4 $5 $5.PART" ]
[ -e "out/${6%.zip} (2).zip" ]
[ ! -e "out/$6" ]
