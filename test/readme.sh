#!/bin/sh
# Runs every example in README.md, as a newcomer would.
. test/common.sh

# These are the commands that it says to type, and then what it says that they print.
ln -s "$package" "$folder/forwarder"
cd "$folder"
example setup > "$folder/setup"
. "$folder/setup"
example program > src/main.stet
example run > "$folder/run"
sh -e "$folder/run" > "$folder/output"
example output | diff - "$folder/output"

# Every other block of Stet goes in that program's tests, whether or not it has a name.
awk '/^```/ { inside = $1 == "```stet" && $NF != "name=program"; print ""; next } inside' \
  "$package/README.md" > src/main.tests
stet test > "$folder/output" 2>&1 || { cat "$folder/output"; exit 1; }
grep " $(grep -c '^test ' "$package/README.md") tests passed" "$folder/output"
