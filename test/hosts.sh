#!/bin/sh
# Builds the library for C, and runs its callers. It starts in the package's folder.
set -eu

stet build --lib c powergrid.stet -o dist/c
compile() {
  cc -O2 -Wall -Wextra -Werror -iquote dist/c "hosts/c/$1.c" dist/c/libpowergrid.a -pthread -lm -o "dist/$1"
}

compile lesson
dist/lesson > dist/lesson.txt
diff hosts/c/lesson.txt dist/lesson.txt

compile tests
dist/tests

compile large
dist/large 15

compile breakers
dist/breakers
