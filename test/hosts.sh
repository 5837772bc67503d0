#!/bin/sh
# Builds the library and the sample loader, and tests them and the examples in README.md. It runs in
# the package's folder.
set -eu

stet build --lib c salvager.stet -o dist/c
cc -O2 -Wall -Wextra -Werror -iquote dist/c hosts/c/loader.c dist/c/salvager_rt.c \
  dist/c/salvager_try.c dist/c/libsalvager.a -pthread -o dist/loader
LOADER=dist/loader python3 -B -m unittest discover -s hosts/c
