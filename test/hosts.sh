#!/bin/sh
# Builds the library, and runs the C++ programs. It runs in the package's folder.
set -eu

stet build --lib c segue.stet -o dist/c
cc -O2 -c dist/c/segue_rt.c -o dist/segue_rt.o

compile() {
  name=$1
  shift
  c++ -std=c++17 -O2 -Wall -Wextra -Werror "$@" -iquote dist/c "hosts/cpp/$name.cpp" \
    dist/segue_rt.o dist/c/libsegue.a -pthread -o "dist/$name"
}

# The sanitizers catch anything that the wrapper leaks, or frees twice. -Wconversion catches a
# number that's cut short on its way to the library, which could then no longer refuse it.
compile tests -Wconversion -fsanitize=address,undefined -fno-sanitize-recover=all
dist/tests

compile demo
dist/demo hosts/cpp/lanterns.json > dist/demo.txt
diff hosts/cpp/demo.txt dist/demo.txt

compile scale
dist/scale
