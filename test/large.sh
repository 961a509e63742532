#!/bin/sh
# Runs each command of the built program, $PROGRAM, with 300 rules and thousands of namesakes.
set -eu

mkdir in
{
  printf 'watch in\nsettle 0s\n'
  for n in $(seq 298); do
    printf 'rule %s\nname *sender%s*-????-*.pdf\nsize < %skB\nage < %sd\nkeep\n' "$n" "$n" "$n" "$n"
  done
  printf 'rule scans\nname scan*\nmove out\nrename scan.pdf\n'
  printf 'rule late\nname scan-*-*-*-*.pdf\nkeep\n'
} > rules
(cd in && seq -f 'scan%g' 2000 | while read -r name; do echo "$name" > "$name"; done)

"$PROGRAM" check rules > warnings && exit 1
grep -q '"late" never wins: it.s always beaten by rule "scans"$' warnings
[ "$(wc -l < warnings)" = 1 ]

"$PROGRAM" explain rules > planned 2> /dev/null
"$PROGRAM" run rules > moved 2> /dev/null
diff planned moved
[ -z "$(ls in)" ]
[ -e 'out/scan (2000).pdf' ]
[ "$(cat out/* | sort -u | wc -l)" = 2000 ]
