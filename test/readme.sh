#!/bin/sh
# Checks that README.md's C examples compile, and that the first one prints what's shown.
set -eu
. hosts/c/build.sh

# Takes a language and a number, and prints that block of README.md.
block() {
  awk -v fence="\`\`\`$1" -v wanted="$2" '
    $0 == "```" { is_inside = 0 }
    is_inside
    $0 == fence { is_inside = ++seen == wanted }' README.md
}

for number in $(seq "$(grep -cx '```c' README.md)"); do
  block c "$number" > "$out/example$number.c"
  cc -O2 -Wall -Wextra -Werror -I"$out" -c "$out/example$number.c" -o "$out/example$number.o"
done

cc "$out/example1.o" "$out/libloudness.a" -lm -o "$out/example"
"$out/example" > "$out/printed.txt"
block text 1 | diff - "$out/printed.txt"
