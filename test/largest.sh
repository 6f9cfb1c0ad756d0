#!/bin/sh
# Runs the longest recipe in the largest pots, with 50 ingredients and a thousand steps.
set -eu

{
  printf "[mother's pot]\ndiameter: 200 cm\nheight: 200 cm\n"
  printf '[my pot]\ndiameter: 150 cm\nheight: 150 cm\ntest water: 1000 l\n'
  printf 'time to boil: 60 min\nthen boiled for: 60 min\nwater left: 860 l\n'
  printf '[ingredients]\nbones: bones\nsalt: salt\n'
  for spice in $(seq 0 47); do echo "spice $spice: spice"; done
  printf '[recipe]\n0:00 add 1000 kg bones\n0:00 add 5000 l water\n0:00 heat high\n'
  echo '7:00 heat simmer'
  for hour in $(seq 8 98); do
    for minute in 10 20 30 40; do
      echo "$hour:$minute add 100 g spice $(((hour + minute) % 48))"
      echo "$hour:$minute add 50 g salt"
      echo "$hour:$minute skim 1 l"
    done
  done
  echo '99:59 serve'
} > notes

"$PROGRAM" notes --batch 800l > out
grep -q '^Saltiness .* \(99\|100\|101\)%$' out
grep -q '^Makes .* \(79.\|80.\) l$' out

# A refusal is the slowest answer, since it searches for a batch that works.
code=0
"$PROGRAM" notes --batch 1l > out 2> err || code=$?
test "$code" = 1
test ! -s out
grep -q 'would work' err

# Each check works out the rest of the plan again.
"$PROGRAM" notes --batch 800l $(for hour in $(seq 5 90); do echo "--check $hour:05=60cm"; done) > out
test "$(grep -c '= check 60.0 cm' out)" = 86
grep -q '^Saltiness .* \(99\|100\|101\)%$' out

# A check is refused only after every top-up at serving and every wait has been tried.
code=0
"$PROGRAM" notes --batch 800l --check 80:00=140cm > out 2> err || code=$?
test "$code" = 1
grep -q 'too much broth' err

"$PROGRAM" notes --batch 800l --scale 1g --check 50:05=60cm > out
grep -q ' add [0-9]* g salt' out
test "$(grep -c ' add [0-9]*\.[0-9]* g ' out)" = 0

# No batch in this pot needs 10 g of this salt at a time, so every size is planned and then rounded.
sed 's/add 50 g salt/add 5 g salt/' notes > pinches
code=0
"$PROGRAM" pinches --batch 800l --scale 10g > out 2> err || code=$?
test "$code" = 1
grep -q 'No batch was found' err

# With that much less salt, the usual batch has no plan on a 2 g scale, so another is used.
"$PROGRAM" pinches --scale 2g > out
grep -q '^The usual batch of .* has no plan' out
