#!/bin/sh
# Plays the power study's games and the demo on the slow model, and checks that it gives the known
# answers and README.md's figures. When a rule changes, take the new ones from what this prints.
# Run it from the project's top.
set -e
package=$PWD
work=$(mktemp -d)
trap 'rm -rf "$work"' EXIT

cp -R ./*.stet proofs model "$work"
cd "$work"
mkdir -p bench/study demo
for file in bench/study/answers.stet bench/study/games.stet demo/games.stet demo/main.stet; do
  sed 's|^import epaper |import /model/stand_in |' "$package/$file" > "$file"
done

stet build bench/study/answers.stet -o answers
stet build demo/main.stet -o figures
./figures > figures.txt
cat figures.txt
./answers
sed -n '/^    game /,/^    runner /s/^    //p' "$package/README.md" | diff - figures.txt
