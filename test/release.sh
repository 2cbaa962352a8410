#!/bin/sh
# A program that uses the package can be released. The package's own release doesn't show that.
. test/release/helpers.sh

expect_release "the first example" "$first_example" "$first_output"
