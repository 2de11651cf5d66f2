#!/bin/sh
# This takes half a minute or more, so the gate leaves it out.
set -e
cd "$(dirname "$0")/.."
stet build slow/every_charter.stet
tmp/every_charter
