#!/bin/sh
# Builds the library, and tests it from C++. It runs in the project's folder.
set -eu

stet build --lib c playout.stet -o dist/c

compile() {
  c++ -std=c++17 -Wall -Wextra -Werror -Idist/c -Ihosts/cpp "$1" dist/c/libplayout.a -o "dist/$2"
}

compile hosts/cpp/tests.cpp tests
dist/tests

compile hosts/cpp/demo.cpp demo
dist/demo > dist/demo.txt
diff hosts/cpp/demo.expected dist/demo.txt

# README.md's example has to print what README.md says that it does.
readme_block() {
  awk -v opening="\`\`\`$1" '/^```/ { inside = ($0 == opening); next } inside' README.md
}

readme_block cpp > dist/show.cpp
compile dist/show.cpp show
dist/show > dist/show.txt
readme_block text | diff - dist/show.txt
