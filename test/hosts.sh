#!/bin/sh
# Builds the library for C, and runs the C programs against it. It runs in the package's folder.
set -e

stet build --lib c sampler.stet -o dist/c

compile() {
  cc -O2 -Wall -Wextra -Werror -iquote dist/c "hosts/c/$1.c" dist/c/sampler_rt.c dist/c/libsampler.a \
    -pthread -o "dist/$1"
}

compile tests
dist/tests

compile line
dist/line > dist/line.txt
diff hosts/c/line.expected dist/line.txt

compile soak
dist/soak
