#!/bin/sh
# Runs large lessons through the built program, $PROGRAM. Listing their paths would never finish.
set -eu

# Checks the file `lesson`, saves what's printed in `out` and `err`, and tests the exit code.
# Any arguments after that code are options.
expect_exit() {
  expected=$1
  shift
  code=0
  timeout 30 "$PROGRAM" lesson "$@" > out 2> err || code=$?
  [ "$code" = "$expected" ] || { echo "expected exit code $expected, but got $code: $(head err)"; exit 1; }
}

expect_count() {
  count=$(grep -c -- "$3" "$1" || true)
  [ "$count" = "$2" ] || { echo "expected '$3' $2 times in $1, but got $count"; exit 1; }
}

# Writes choices one after another. Both options build on the last, but only labs teach "lab N".
in_a_row() {
  awk -v count="$1" 'BEGIN {
    print "prior: idea 0"
    for (n = 1; n <= count; n++) {
      print "choice: Round " n "\noption: Lab\ncard: Lab " n "\nminutes: 3"
      print "needs: idea " n - 1 "\nteaches: idea " n ", lab " n
      print "option: Demo\ncard: Demo " n "\nminutes: 2\nneeds: idea " n - 1 "\nteaches: idea " n
      print "end"
    }
  }'
}

# Writes choices inside one another. Only the innermost option leaves "idea" untaught.
nested() {
  awk -v depth="$1" 'BEGIN {
    for (n = 1; n <= depth; n++) {
      print "choice: Level " n "\noption: Stop\ncard: Teach\nminutes: 1\nteaches: idea\noption: Deeper"
    }
    for (n = 1; n <= depth; n++) print "end"
  }'
}

# The same, but each inner choice is in the first option, or in the middle one if $2 is 1. Going
# over that option twice would change no answer, but would double the work at every level.
nested_early() {
  awk -v depth="$1" -v is_middle="$2" 'BEGIN {
    stop = "option: Stop\ncard: Teach\nminutes: 1\nteaches: idea"
    for (n = 1; n <= depth; n++) {
      print "choice: Level " n "\n" (is_middle ? stop "\n" : "") "option: Deeper"
    }
    for (n = 1; n <= depth; n++) print stop "\nend"
  }'
}

# Writes one choice with many options. Only the last leaves "idea" untaught.
wide() {
  awk -v count="$1" 'BEGIN {
    print "choice: Any"
    for (n = 1; n < count; n++) print "option: Way " n "\ncard: Teach\nminutes: " n "\nteaches: idea"
    print "option: Skip\nend"
  }'
}

# Writes optional cards of 1 minute, 2 minutes and so on, each of which teaches "idea".
extras() {
  awk -v count="$1" 'BEGIN {
    for (n = 1; n <= count; n++) print "card: Extra " n "\nminutes: " n "\noptional: yes\nteaches: idea"
  }'
}

# Writes a list of many names, and then one whose brackets nest as deep. $2 is their apostrophe.
long_list() {
  awk -v count="$1" -v mark="$2" 'BEGIN {
    for (n = 1; n <= count; n++) printf "Ann%ss point #%d (%d,1), ", mark, n, n
    for (n = 1; n <= count; n++) printf "(a, "
    for (n = 1; n <= count; n++) printf "]"
  }'
}

repeated() { awk -v count="$1" -v text="$2" 'BEGIN { while (count--) printf "%s", text }'; }

quiz() { printf 'card: Quiz\nminutes: 0\nneeds: %s\n' "$1"; }

in_a_row 20000 > lesson
expect_exit 0
expect_count out 1 '^Shortest running time: 40000 min$'
expect_count out 1 '^Longest running time:  60000 min$'
expect_count out 20000 '^END OF CHOICE'

quiz 'idea 20000, lab 777' >> lesson
expect_exit 1
expect_count out 0 ''
expect_count err 19999 'pick "Lab"'
expect_count err 1 '"Round 777" .* pick "Demo"'

{ in_a_row 200; for n in $(seq 200); do quiz "lab $n"; done; } > lesson
expect_exit 1
expect_count err 200 'pick "Demo"'
expect_count err 1 'has 200 gaps'

nested 1000 > lesson
expect_exit 0
expect_count out 1000 'END OF CHOICE'

quiz idea >> lesson
expect_exit 1
expect_count err 1000 'pick "Deeper"'

{ nested 1000; for n in $(seq 100); do quiz idea; done; } > lesson
expect_exit 1
expect_count err 100000 'pick "Deeper"'

for is_middle in 0 1; do
  nested_early 200 $is_middle > lesson
  expect_exit 0
  expect_count out 200 'END OF CHOICE'

  quiz idea >> lesson
  expect_exit 1
  expect_count err 200 'pick "Deeper"'
done

wide 20000 > lesson
expect_exit 0
expect_count out 1 '^Longest running time:  19999 min$'
expect_count out 20000 '( ) Option'

quiz idea >> lesson
expect_exit 1
expect_count err 1 'pick "Skip"'

{ printf 'prior: %s\n' "$(long_list 100000 "’")"; quiz "$(long_list 100000 "'")"; } > lesson
expect_exit 0
expect_count out 2 '(100000,1)'

quiz "$(long_list 100000 "'")(" >> lesson
expect_exit 2
expect_count err 1 "^lesson:7: a bracket isn't closed"

# Each colon and comma looks only at what's next to it, however long its word is.
list="$(repeated 300000 'footnote:'), $(repeated 300000 '१,²')"
{ printf 'prior: %s\n' "$list"; quiz "$list"; } > lesson
expect_exit 0

indent=$(repeated 300000 ' ')
{
  quiz "$list note:"
  quiz "$list१,०"
  printf '%scard: %s\nminutes: 1\n' "$indent" "$(repeated 300000 '(optional)')"
  printf '%s option: yes\n' "$indent"
} > lesson
expect_exit 2
expect_count err 1 '^lesson:3: "note:" needs a line of its own'
expect_count err 1 '^lesson:6: a comma between digits'
expect_count err 1 "^lesson:7: a card's title can't end in"
expect_count err 1 '^lesson:9: did you mean "optional: yes"'

# With a period. The demos of 720 rounds take a whole day, so there's no time for any lab.
in_a_row 720 > lesson
expect_exit 0 --period 1440 --start 0:00
expect_count out 720 'Too long: 1 min over at best'
expect_count out 720 'End by:'
expect_count out 1 'Pick by: 23:58'

in_a_row 20000 > lesson
expect_exit 1 --period 1440
expect_count err 1 'at least 40000 min, but the period is 1440 min'
expect_count err 20000 'pick "Demo"'

in_a_row 20000 | sed 's/minutes: 2/minutes: 0/' > lesson
expect_exit 0 --period 45
expect_count out 20000 'Pick by: minute 42'
expect_count out 40000 'End by:  minute 45'

wide 20000 > lesson
expect_exit 0 --period 1440
expect_count out 1441 'Pick by:'
expect_count out 18559 'Too long:'

for shape in 'nested 1000' 'nested_early 1000 0' 'nested_early 1000 1'; do
  { $shape; printf 'card: Quiz\nminutes: 2\n'; } > lesson
  expect_exit 0 --period 2
  expect_count out 1000 'Pick by: minute 0'

  expect_exit 1 --period 1
  expect_count err 1000 'pick "Deeper"'
done

extras 20000 > lesson
expect_exit 0 --period 45
expect_count out 1 '^Shortest running time: 0 min$'
expect_count out 1 '^Longest running time:  200010000 min$'
expect_count out 45 'End by:  minute 45'
expect_count out 19955 'Too long:'

printf 'card: Quiz\nminutes: 46\nneeds: idea\n' >> lesson
expect_exit 1 --period 45
expect_count err 20000 'Skip the optional card'
expect_count err 1 'optional cards are left out'

nested 100000 > lesson
expect_exit 2
expect_count err 1 'nested more than 1,000 deep'
