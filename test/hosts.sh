#!/bin/sh
# Builds the library for C, and runs its callers. It starts in the package's folder.
set -eu

stet build --lib c powergrid.stet -o dist/c
compile() {
  cc -O2 -Wall -Wextra -Werror -iquote dist/c "${2:-hosts/c}/$1.c" dist/c/libpowergrid.a -pthread -lm -o "dist/$1"
}

# Prints README.md's block of code in this language.
readme_block() {
  awk -v fence="\`\`\`$1" '/^```/ { is_inside = $0 == fence; next } is_inside' README.md
}

readme_block c > dist/example.c
compile example dist
dist/example > dist/example.txt
readme_block text | diff - dist/example.txt

compile lesson
dist/lesson > dist/lesson.txt
diff hosts/c/lesson.txt dist/lesson.txt

compile tests
dist/tests

compile large
dist/large 15

compile breakers
dist/breakers
