#!/bin/sh
# Plays every lesson on the postcard and the full sheet, which takes four or five minutes on four
# cores. Run it after changing a lesson or the physics.
set -e
cd "$(dirname "$0")/.."
stet build slow/rehearse.stet -o tmp/rehearse
tmp/rehearse postcard all
tmp/rehearse full all
