#!/bin/sh
set -eu
# Builds the library for C, and runs its C callers. It runs in the package's folder.

stet build --lib c randtest.stet -o dist/c

# In an initializer, C gives a number that's meant for an optional field to its is_some, and leaves
# its value 0. So no struct may have one.
if grep -E '^ +randtest_[A-Za-z0-9]+OrNone ' dist/c/randtest.h; then
  echo "C would misread a number that's given for that optional field." >&2
  exit 1
fi

compile() {
  cc -O2 -Wall -Wextra -Werror -iquote dist/c "$2/$1.c" \
    dist/c/randtest_rt.c dist/c/librandtest.a -pthread -lm -o "dist/$1"
}

for file in hosts/c/tests/*.c; do
  topic=$(basename "$file" .c)
  compile "$topic" hosts/c/tests
  "dist/$topic"
done

# Builds and runs the caller $1.c in the folder $2, and compares what it prints with $1.expected.
check() {
  compile "$1" "$2"
  "dist/$1" > "dist/$1.out"
  diff "hosts/c/$1.expected" "dist/$1.out"
}

check example hosts/c

# Each of README.md's C examples gives its file's name in a comment on its first line. This takes
# them all, so one that's added later is checked too.
rm -rf dist/readme
mkdir dist/readme
awk '/^```$/ { file = "" }
     /^```c$/ { getline; file = "dist/readme/" $2; if (!/^\/\/ [a-z_]+\.c$/) exit 1 }
     file { print > file }' README.md
for example in dist/readme/*.c; do
  check "$(basename "$example" .c)" dist/readme
done

# A signal during the statistic's 101st call leaves the real assignment and 100 samples.
for signal in SIGINT SIGTERM; do
  sed "/^static double treated_total/s/\$/ static int calls; if (++calls == 101) raise($signal);/" \
    dist/readme/deadline.c > dist/signaled.c
  check signaled dist
done

# Prints the caller $1 with outcomes of 1 to $2, the top half treated, and no blocks.
with_top_half_treated() {
  outcomes=$(seq -s, "$2")
  labels=$(seq "$2" | awk -v size="$2" '{ printf "%d,", ($1 > size / 2) }')
  sed -e "s/ outcomes\[\] = .*/ outcomes[] = {$outcomes};/" \
    -e "s/ labels\[\] = .*/ labels[] = {$labels};/" \
    -e '/ blocks\[\] = /d' \
    -e "s/ trial = .*/ trial = {.labels = {labels, $2}};/" "dist/readme/$1.c"
}

with_top_half_treated first 30 > dist/first_small_p.c
check first_small_p dist
with_top_half_treated deadline 12 > dist/deadline_small_p.c
check deadline_small_p dist

# Every example prints any p-value to three significant digits, down to the least that a tally can
# give.
for example in hosts/c/example.c dist/readme/*.c; do
  cat hosts/c/given_p.h "$example" > dist/given_p.c
  compile given_p dist
  for pair in 1:1 0.5:0.5 0.18432:0.184 0.050004:0.05 0.012351:0.0124 0.00012345:0.000123 \
      0.00001:1e-05 1.0842e-19:1.08e-19; do
    GIVEN_P=${pair%:*} dist/given_p > dist/given_p.out
    printed=$(grep -o '\<p = [^ ]*' dist/given_p.out | sort -u)
    if [ "$printed" != "p = ${pair#*:}" ]; then
      echo "$example printed \"$printed\" for a p-value of ${pair%:*}." >&2
      exit 1
    fi
  done
done
