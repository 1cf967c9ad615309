#!/bin/sh
# Releases the library for C, and runs the C programs against it. It runs in the package's folder.
set -e

stet release sampler.stet --lib c -o dist/c

# A line program's author reads the claims in the header, so each has to be listed there as proved.
grep -q 'Claims proved' dist/c/sampler.h
if grep -A3 'Claims.*\(not proved\|tested\)' dist/c/sampler.h; then
  echo "The header lists a claim that isn't proved." >&2
  exit 1
fi

# With memory_check.c, each program fails if it ends with any of the library's memory not freed.
compile() {
  cc -O2 -Wall -Wextra -Werror -iquote dist/c "hosts/c/$1.c" hosts/c/memory_check.c \
    dist/c/sampler_rt.c dist/c/libsampler.a -pthread -o "dist/$1"
}

compile tests
dist/tests

# README.md shows the whole example and what it prints, in its first C block and its first text block.
readme_block() {
  awk -v start="\`\`\`$1" 'inside && /^```/ { exit } inside { print } $0 == start { inside = 1 }' README.md
}

compile example
dist/example > dist/example.txt
readme_block c | diff - hosts/c/example.c
readme_block text | diff - dist/example.txt

compile line
dist/line > dist/line.txt
diff hosts/c/line.expected dist/line.txt

compile soak
dist/soak

compile speed
dist/speed
