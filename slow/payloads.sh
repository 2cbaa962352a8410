#!/bin/sh
# Releases a program with claims of its own for each kind of payload. Each takes about a minute, so
# the gate leaves this out. Run it from the package's folder after you change a proof.
. test/release/helpers.sh

for payloads in test/release/payloads/*.txt; do
  expect_release "$payloads, with a claim" \
    "$(cat test/release/caller.txt "$payloads" test/release/claim.txt)" "$caller_output"
done
