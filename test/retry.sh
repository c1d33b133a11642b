#!/bin/sh
# Importers start from README.md's provider, so it has to be safe under a retry.
. test/common.sh

start_importer
example program > src/main.stet
cat > src/main.tests <<'END'
import backoff
import error

test "a retry doesn't send a message again" with NextHop = PrintedHops {} {
  expect backoff.retry(() => {
    _ = forwarder.forward(1, lab_hosts(), greeting(), NextHop.send)
    fail error.unavailable("the caller's next step failed")
  }) fails _
  expect NextHop.send.calls.size == 1
}
END

stet test
