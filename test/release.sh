#!/bin/sh
# README.md's programs can be released. The package's own release doesn't show that.
. test/release/helpers.sh

expect_release "the first example" "$first_example" "$first_output"
expect_release "the first example, with a must line" "must only panic explicitly
$first_example" "$first_output"

# This example is a new main for the first one.
expect_release "the queueing example" \
  "$(readme_example "Using it" | sed '/^fn main/,$d'; readme_example "Queueing calls")" \
  "$(echo "745 queued"; seq 1000 | sed 's/.*/answer: 5/')"
