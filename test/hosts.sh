#!/bin/sh
# Builds the library, and tests it from C++. It runs in the project's folder.
set -eu

stet build --lib c playout.stet -o dist/c

compile() {
  c++ -std=c++17 -Wall -Wextra -Werror -Idist/c "hosts/cpp/$1.cpp" dist/c/libplayout.a -o "dist/$1"
}

compile tests
dist/tests

compile demo
dist/demo > dist/demo.txt
diff hosts/cpp/demo.expected dist/demo.txt
