#!/bin/sh
set -eu
# Builds the library for C, and runs its C callers. It runs in the package's folder.

stet build --lib c randtest.stet -o dist/c

compile() {
  cc -O2 -Wall -Wextra -Werror -iquote dist/c "hosts/c/$1.c" \
    dist/c/randtest_rt.c dist/c/librandtest.a -pthread -lm -o "dist/$1"
}

compile tests
dist/tests

compile example
dist/example > dist/example.out
diff hosts/c/example.expected dist/example.out
