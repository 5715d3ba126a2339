#!/bin/sh
set -eu
# Builds the library for C, and runs its C callers. It runs in the package's folder.

stet build --lib c randtest.stet -o dist/c

# In an initializer, C gives a number that's meant for an optional field to its is_some, and leaves
# its value 0. So no struct may have one.
if grep -E '^ +randtest_[A-Za-z0-9]+OrNone ' dist/c/randtest.h; then
  echo "C would misread a number that's given for that optional field." >&2
  exit 1
fi

compile() {
  cc -O2 -Wall -Wextra -Werror -iquote dist/c "$2/$1.c" \
    dist/c/randtest_rt.c dist/c/librandtest.a -pthread -lm -o "dist/$1"
}

compile tests hosts/c
dist/tests

compile example hosts/c
dist/example > dist/example.out
diff hosts/c/example.expected dist/example.out

# This caller is the one that README.md shows.
sed -n '/^## A constrained trial/,/^```$/p' README.md | sed '1,/^```c$/d; $d' > dist/constrained.c
compile constrained dist
dist/constrained > dist/constrained.out
diff hosts/c/constrained.expected dist/constrained.out
