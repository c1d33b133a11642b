#!/bin/sh
# Adds the package to a new program, with no grants, and runs README.md's examples there.
set -e

package=$PWD
folder=$(mktemp -d)
trap 'rm -r "$folder"' EXIT

# Prints README.md's nth block of Stet.
example() {
  awk -v n="$1" '/^```/ { inside = /^```stet/ && ++seen == n; next } inside' "$package/README.md"
}

stet new "$folder/app" tool empty
cd "$folder/app"
stet add "$package" lab/forwarder
example 1 > src/main.stet
{ printf 'import backoff\nimport error\n\n'; example 2; } > src/main.tests
grep -q '^test ' src/main.tests

# Importers start from the example's provider, so it has to be safe under a retry.
cat >> src/main.tests <<'END'

test "a retry doesn't send a message again" with NextHop = PrintedHops {} {
  expect backoff.retry(() => {
    _ = forwarder.forward(1, lab_hosts(), greeting(), NextHop.send)
    fail error.unavailable("the caller's next step failed")
  }) fails _
  expect NextHop.send.calls.size == 1
}
END

stet test
stet run > "$folder/output"
diff - "$folder/output" <<'END'
25 bytes for core.lab
forwarded to host 2
END

# The port says which argument it dials, so an importer can see which hosts the package may reach.
stet needs -v > "$folder/output"
grep -F 'code to lab/forwarder: connect core.lab' "$folder/output"

# Importers copy the example's test, so it has to pass the right table and no other. Here each entry
# points at either host, or at a port where nothing listens.
places='core.lab:7000 edge.lab:7000 edge.lab:7001'
for two in $places; do
  for three in $places; do
    example 1 | sed "/hosts\[2\] =/s/{.*}/{ host: \"${two%:*}\", port: ${two#*:} }/
      /hosts\[3\] =/s/{.*}/{ host: \"${three%:*}\", port: ${three#*:} }/" > src/main.stet
    if stet test > "$folder/output" 2>&1; then
      echo "$two $three"
    else
      grep -q '^src/main.tests:[0-9]*: failed' "$folder/output"
    fi
  done
done > "$folder/passed"
echo 'core.lab:7000 edge.lab:7000' | diff - "$folder/passed"

# The examples of a reply, a notice, a standby and a test of each link.
example 1 > src/main.stet
for n in 3 4 5 6 7; do example $n; echo; done > src/main.tests
test "$(grep -c '^test ' src/main.tests)" = 4
stet test

# The example of a time limit, whose function has to be the one that the package tests and proves.
example 8 > src/main.tests
grep -q '^test ' src/main.tests
stet test
advice() { sed -n 's/^pub //; /^fn forward_with_limit/,/^}/p' "$1"; }
advice src/main.tests > "$folder/advice"
test -s "$folder/advice"
advice "$package/proved.stet" | diff "$folder/advice" -
