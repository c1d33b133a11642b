#!/bin/sh
# Runs every example in README.md, in a new program that has added the package.
. test/common.sh

start_importer
example program > src/main.stet
stet run > "$folder/output"
diff - "$folder/output" <<'END'
25 bytes for core.lab
forwarded to host 2
END

# Every other block of Stet goes in that program's tests, whether or not it has a name.
awk '/^```/ { inside = $1 == "```stet" && $NF != "name=program"; print ""; next } inside' \
  "$package/README.md" > src/main.tests
stet test > "$folder/output" 2>&1 || { cat "$folder/output"; exit 1; }
grep " $(grep -c '^test ' "$package/README.md") tests passed" "$folder/output"
