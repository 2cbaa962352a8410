#!/bin/sh
# A program that uses every method can be released, with each kind of payload.
. test/release/helpers.sh

for payloads in test/release/payloads/*.txt; do
  expect_release "$payloads" "$(cat test/release/caller.txt "$payloads")" "$caller_output"
done
