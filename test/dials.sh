#!/bin/sh
# Forwarding counts as dialing, so a caller's `uses` list has to name the operation. Naming only the
# port would be enough if `NextHop.send` lost its verb.
. test/common.sh

check_caller_that_uses() {
  cat > src/main.stet <<END
import lab/forwarder { HostTable, NextHop, Outcome }

pub fn relay(hosts: HostTable, message: [u8]) -> Outcome uses $1 {
  forwarder.forward(1, hosts, message, NextHop.send)
}

fn main() {}
END
  stet check
}

start_importer
check_caller_that_uses NextHop.send
if check_caller_that_uses NextHop > "$folder/output" 2>&1; then
  echo "A caller could dial without saying so." >&2
  exit 1
fi
grep 'missing-uses: `relay` accesses `forwarder.NextHop.send`' "$folder/output"

# The port says which argument it dials, so an importer can see which hosts the package may reach.
example program > src/main.stet
stet needs -v > "$folder/output"
grep -F 'code to lab/forwarder: connect core.lab' "$folder/output"
