#!/bin/sh
# This takes a minute or two, so the gate leaves it out.
set -e
cd "$(dirname "$0")/.."
stet build slow/every_charter.stet
tmp/every_charter
