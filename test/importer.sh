#!/bin/sh
# A program that adds the package may have to prove some of its claims again, and can fail to where
# the package didn't. So this adds it to a new project, and proves and runs the README's example.
set -e
package=$PWD
work=$(mktemp -d)
trap 'rm -rf "$work"' EXIT

# Other scripts are writing to tmp/, so only the sources are copied.
mkdir "$work/epaper"
cp -R ./*.stet proofs "$work/epaper"
cd "$work"
stet new game tool empty
cd game
stet add ../epaper watch/epaper
rm -f src/main.tests
sed -n '/^```stet$/,/^```$/p' "$package/README.md" | grep -v '^```' > src/main.stet
stet needs src/main.stet --fix
stet prove
stet build
tmp/main | grep -x 'clean after 145 more ticks'
