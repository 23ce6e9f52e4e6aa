#!/bin/sh
# A program that adds the package may have to prove some of its claims again, and can fail to where
# the package didn't. So this adds it to a new project, and proves and runs the README's examples.
set -e
package=$PWD
work=$(mktemp -d)
trap 'rm -rf "$work"' EXIT

# Other scripts are writing to tmp/, so only the sources are copied.
mkdir "$work/epaper"
cp -R ./*.stet proofs "$work/epaper"
cd "$work"
stet new game tool empty
cd game
stet add ../epaper watch/epaper
rm -f src/main.tests

# Prints one of README.md's fenced blocks, by its language and its place among those.
block() {
  awk -v fence='```'"$1" -v wanted="$2" \
    '/^```/ { inside = $0 == fence && ++count == wanted; next } inside' "$package/README.md"
}

# Each example has to print just the text that follows it.
examples=$(grep -c '^```stet$' "$package/README.md")
for example in $(seq "$examples"); do
  block stet "$example" > src/main.stet
  stet needs src/main.stet --fix
  stet prove
  stet build
  tmp/main > printed.txt
  block text "$example" | diff - printed.txt
done
