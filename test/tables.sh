#!/bin/sh
# Importers copy README.md's test of a journey, so it has to pass the right table and no other.
. test/common.sh

start_importer
example journey > src/main.tests
example program > "$folder/program"

# Each entry points at either host, or at a port where nothing listens.
places='core.lab:7000 edge.lab:7000 edge.lab:7001'
for two in $places; do
  for three in $places; do
    sed "/hosts\[2\] =/s/{.*}/{ host: \"${two%:*}\", port: ${two#*:} }/
      /hosts\[3\] =/s/{.*}/{ host: \"${three%:*}\", port: ${three#*:} }/" \
      "$folder/program" > src/main.stet
    print_if_tests_pass "$two" "$three"
  done
done > "$folder/passed"

echo 'core.lab:7000 edge.lab:7000' | diff - "$folder/passed"
