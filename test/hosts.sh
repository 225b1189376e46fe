#!/bin/sh
# Builds the library, and runs the C++ programs. It runs in the package's folder.
set -eu

stet build --lib c segue.stet -o dist/c
cc -O2 -c dist/c/segue_rt.c -o dist/segue_rt.o

compile() {
  source=$1
  shift
  c++ -std=c++17 -O2 -Wall -Wextra -Werror "$@" -iquote dist/c -iquote hosts/cpp "$source" \
    dist/segue_rt.o dist/c/libsegue.a -pthread -o "dist/$(basename "$source" .cpp)"
}

# The sanitizers catch anything that the wrapper leaks, or frees twice. -Wconversion catches a
# number that's cut short on its way to the library, which could then no longer refuse it.
compile hosts/cpp/tests.cpp -Wconversion -fsanitize=address,undefined -fno-sanitize-recover=all
dist/tests

compile hosts/cpp/demo.cpp
dist/demo hosts/cpp/lanterns.json > dist/demo.txt
diff hosts/cpp/demo.txt dist/demo.txt

# README.md's first game has to run as it's shown. Each of its blocks is marked with a file's name.
for name in first.json first.cpp first.txt; do
  awk -v name="$name" '/^```/ { is_wanted = $2 == name; next } is_wanted' README.md > "dist/$name"
done
compile dist/first.cpp
(cd dist && ./first > first.out)
diff dist/first.txt dist/first.out

compile hosts/cpp/scale.cpp
dist/scale
