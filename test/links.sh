#!/bin/sh
# Importers copy README.md's test of each link, so it has to fail any table that has a bad one.
. test/common.sh

start_importer

# In its lab, host 2 is at two.lab:7000, host 3 at three.lab:7000 and three-b.lab:7001, and host 4
# at four.lab:7000.
example links > src/main.tests

# Prints the entry for "first" or "first,standby", where each is "host:port".
entry() {
  echo "$1" | sed -E 's/,(.*)/, standby: Standby { \1 }/
    s/([a-z.-]+):([0-9]+)/host: "\1", port: \2/g
    s/.*/Endpoint { & }/'
}

# Prints its arguments, which are the entries for hosts 2, 3 and 4, if the test passes that table.
try_table() {
  cat > src/main.stet <<END
import lab/forwarder { Endpoint, Header, HostId, HostTable, NextHop, Segment, Standby }

const own_id = 1

fn site_hosts() -> HostTable {
  Map.of_pairs([(HostId(2), $(entry "$1")), (HostId(3), $(entry "$2")), (HostId(4), $(entry "$3"))])
}

fn main() {}
END
  print_if_tests_pass "$@"
}

# Each link of each host in turn points at its own host, at another, or where nothing listens.
# Host 3's are tried in pairs, and with no standby.
three=three.lab:7000,three-b.lab:7001
places='three.lab:7000 three-b.lab:7001 four.lab:7000 three.lab:7070'
{
  for first in $places; do
    try_table two.lab:7000 "$first" four.lab:7000
    for standby in $places; do try_table two.lab:7000 "$first,$standby" four.lab:7000; done
  done

  for wrong in three.lab:7000 nowhere.lab:7000; do
    try_table "$wrong" $three four.lab:7000
    try_table "two.lab:7000,$wrong" $three four.lab:7000
    try_table two.lab:7000 $three "$wrong"
    try_table two.lab:7000 $three "four.lab:7000,$wrong"
  done
} > "$folder/passed"

# Either of host 3's endpoints may come first.
diff - "$folder/passed" <<'END'
two.lab:7000 three.lab:7000,three-b.lab:7001 four.lab:7000
two.lab:7000 three-b.lab:7001,three.lab:7000 four.lab:7000
END
