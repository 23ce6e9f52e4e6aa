#!/bin/sh
# A program that adds the package may have to prove some of its claims again, and can fail to where
# the package didn't. So this adds it to a new project, and proves and runs the README's examples.
set -e
package=$PWD
work=$(mktemp -d)
trap 'rm -rf "$work"' EXIT

# Other scripts are writing to tmp/, so only the sources are copied.
mkdir "$work/epaper"
cp -R ./*.stet proofs "$work/epaper"
cd "$work"
stet new game tool empty
cd game
stet add ../epaper watch/epaper
rm -f src/main.tests

build_example() {
  awk -v wanted="$1" '/^```/ { inside = $0 == "```stet" && ++count == wanted; next } inside' \
    "$package/README.md" > src/main.stet
  stet needs src/main.stet --fix
  stet prove
  stet build
}

build_example 1
tmp/main | grep -x 'clean after 145 more ticks'

build_example 2
tmp/main > verdicts.txt
sed -n 's/^    \([0-9]: \)/\1/p' "$package/README.md" | diff - verdicts.txt

build_example 3
tmp/main > day.txt
sed -n -E 's/^    ((face|game|refused): )/\1/p' "$package/README.md" | diff - day.txt
