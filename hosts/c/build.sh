# The scripts in test/ source this, from the package's folder. They run side by side, so each builds
# the library in a folder of its own, which is $out.
out=dist/test/$(basename "$0" .sh)
stet build --lib c loudness.stet -o "$out"

# Builds the programs in hosts/c that it's given the names of.
build() {
  for program in "$@"; do
    cc -O2 -Wall -Wextra -Werror -I"$out" "hosts/c/$program.c" "$out/libloudness.a" -pthread -lm \
      -o "$out/$program"
  done
}

playout() { "$out/playout" "$@"; }
synthesize() { "$out/synthesize" "$@"; }
