#!/bin/sh
# Adds the package to a new program, with no grants, and runs README.md's examples there.
set -e

package=$PWD
folder=$(mktemp -d)
trap 'rm -r "$folder"' EXIT

# Prints README.md's nth block of Stet.
example() {
  awk -v n="$1" '/^```/ { inside = /^```stet/ && ++seen == n; next } inside' "$package/README.md"
}

stet new "$folder/app" tool empty
cd "$folder/app"
stet add "$package" lab/forwarder
example 1 > src/main.stet
example 2 > src/main.tests
grep -q '^test ' src/main.tests

stet test
stet run > "$folder/output"
diff - "$folder/output" <<'END'
25 bytes for core.lab
forwarded to host 2
END

# Importers copy the example's test, so it has to notice when a table's two hosts are swapped.
example 1 | sed '/hosts\[2\] =/s/core/edge/; /hosts\[3\] =/s/edge/core/' > src/main.stet
if stet test > "$folder/output" 2>&1; then
  echo "The example's test passes a table whose hosts are swapped." >&2
  exit 1
fi
grep -q '^src/main.tests:[0-9]*: failed' "$folder/output"
