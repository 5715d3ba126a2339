#!/bin/sh
set -eu
# Builds the library for C, and runs its C callers. It runs in the package's folder.

stet build --lib c randtest.stet -o dist/c

# In an initializer, C gives a number that's meant for an optional field to its is_some, and leaves
# its value 0. So no struct may have one.
if grep -E '^ +randtest_[A-Za-z0-9]+OrNone ' dist/c/randtest.h; then
  echo "C would misread a number that's given for that optional field." >&2
  exit 1
fi

compile() {
  cc -O2 -Wall -Wextra -Werror -iquote dist/c "$2/$1.c" \
    dist/c/randtest_rt.c dist/c/librandtest.a -pthread -lm -o "dist/$1"
}

compile tests hosts/c
dist/tests

compile example hosts/c
dist/example > dist/example.out
diff hosts/c/example.expected dist/example.out

# Runs the caller that README.md shows under a heading.
run_from_readme() {
  sed -n "/^## $2/,/^\`\`\`\$/p" README.md | sed '1,/^```c$/d; $d' > "dist/$1.c"
  compile "$1" dist
  "dist/$1" > "dist/$1.out"
  diff "hosts/c/$1.expected" "dist/$1.out"
}

run_from_readme constrained 'A constrained trial'
run_from_readme deadline 'A test with a deadline'
