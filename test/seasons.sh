#!/bin/sh
# Plays the built program to the end: README.md's hotel, the largest one, and a flood of input.
set -e

weeks() {
  for week in $(seq 25); do printf 'book all\npatch all\nforecast\nnext\n'; done
}

play() {
  "$PROGRAM" --seed 7 > season.txt
  grep -q 'GUEST BOOK' season.txt
  grep -q 'The last room closed' season.txt

  # Every account of the ice that was printed adds up to the harvest.
  tr -d , < season.txt | awk '
    /^Ice:/ { accounts++; if ($2 + $5 + $8 != 300000) wrong++ }
    END { exit (accounts < 5 || wrong > 0) }'
}

{
  printf 'build hall d2-d3\nbuild bed c3 e3\ndoor d2\nsnow all\nnext\n'
  weeks
} | play

# Nineteen rooms are all that the harvest allows.
{
  printf 'build hall a2-e2\nbuild suite a1-e1 a3-e3\nbuild bar a4-d4\nbuild bed e4\ndoor a2\nnext\n'
  weeks
} | play
grep -q "There isn't enough ice in the store for E4" season.txt

{
  printf 'sample\nnext\n'
  awk 'BEGIN {
    for (i = 0; i < 10000; i++) print "lamps all dim"
    printf "vent"
    for (i = 0; i < 100000; i++) printf " all"
    print " open"
  }'
  weeks
} | play
grep -q 'Vents set to open' season.txt

flood_of_promises() {
  printf 'sample\nnext\n'
  for week in $(seq 10 17); do echo "promise $week 6"; done
  awk 'BEGIN { for (i = 0; i < 10000; i++) print "promise 18 6\nrelease 18 6" }'
}

# Each of these orders is kept for undo, so what's released mustn't pile up in the ledger.
{
  flood_of_promises
  weeks
} | play
grep -q '^Promises: 0 kept, 60000 broken, 15,300,000,000 kr in damages.$' season.txt

# Quitting after the same flood pays for every release, and for the 48 rooms that are still promised.
{
  flood_of_promises
  echo quit
} | "$PROGRAM" --seed 7 > season.txt
grep -q 'You walked away on 1 February' season.txt
grep -q '^Promises: 0 kept, 60048 broken, 15,310,656,000 kr in damages.$' season.txt
