#!/bin/sh
# Plays every lesson on the scrap. slow/lessons.sh does the larger papers.
set -e
stet build slow/rehearse.stet -o tmp/rehearse
tmp/rehearse scrap all
