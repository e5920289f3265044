#!/bin/sh
# Checks the README's figures for a tilted wash, which takes about a minute. Run it after
# changing the physics.
set -e
cd "$(dirname "$0")/.."
stet build slow/tilts.stet -o tmp/tilts
tmp/tilts
