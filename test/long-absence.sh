#!/bin/sh
# 100 clients sleep through 200 handovers of a 15-member roster, and then catch up past a liar.
set -e

# Prints the members of the roster that starts with maintainer number $1.
members() { seq -f 'm%g' -s ' ' "$1" $(($1 + 14)); }

{
  echo "maintainers $(seq -f 'm%g' -s ' ' 0 214)"
  echo "founders 8 of $(members 0)"
  echo "mirror honest"
  echo "mirror slow lags 2000"
  echo "mirror liar lies freeze rewind skip tamper pad strip usurp backdoor"
  echo "network delay 2"
  echo "network loss 5%"

  # That's one key short of the founders' threshold.
  echo "at 0 liar steals m0 m1 m2 m3 m4 m5 m6"
  for n in $(seq 100); do
    echo "client c$n uses liar slow honest"
    echo "at 0 c$n sleeps"
    echo "at 20200 c$n wakes"
  done
  for n in $(seq 200); do
    echo "at $((n * 100)) m$n proposes 8 of $(members "$n")"
    echo "at $((n * 100 + 50)) m$((n + 13)) releases $n r$n"
  done
  echo "end 20400"
} > scenario

"$PROGRAM" scenario > report
test "$(grep -c '^client c[0-9]*: up to date$' report)" = 100
test "$(grep -c '^  trusts release 200 (r200)$' report)" = 100

# Every client lists every roster, in order.
for n in $(seq 100); do seq 201; done > expected
awk '$1 == "accepted" { print $3 }' report | cmp expected -
