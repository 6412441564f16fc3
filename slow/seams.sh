#!/bin/sh
# Compares the seams of every sample at every number of repeats. It takes about two minutes.
set -e
cd "$(dirname "$0")/.."
stet build
SITE=site/tmp/site test/seams.mjs --all
