#!/bin/sh
# A program with claims of its own can be released too. Its release proves the package's claims
# again, and a proof that passes in the package can fail there. slow/payloads.sh tries more of them.
. test/release/helpers.sh

expect_release "the first example, with a claim" "$first_example
$(cat test/release/claim.txt)" "$first_output"
