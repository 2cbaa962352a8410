#!/bin/sh
# A copy of the package whose count of queued calls never exceeds 1 has to fail its proofs.
set -eu

scratch=$(mktemp -d)
trap 'rm -rf "$scratch"' EXIT
cp -R ./*.stet endpoint proofs "$scratch"
cd "$scratch"
stet prove outgoing.stet Outgoing.queued_count

sed '/^pub fn Outgoing.queued_count(/,/^}/s/@queue.size/min(@queue.size, 1)/' outgoing.stet > edited
mv edited outgoing.stet

# 3 means that it compiles, but a claim isn't proved.
status=0
stet prove outgoing.stet Outgoing.queued_count || status=$?
[ "$status" -eq 3 ]
