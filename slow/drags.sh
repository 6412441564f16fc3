#!/bin/sh
# Times drags on a great wall. It takes about five minutes and 8 GB, and needs the machine to itself.
set -e
cd "$(dirname "$0")/.."
stet build
SITE=site/tmp/site node slow/drags.mjs
