#!/bin/sh
# Wins all four hundred far hillsides in Chromium, by the moves that "Show a way" draws.
set -e
cd "$(dirname "$0")/.."
stet build
SITE=site/tmp/site test/ways.py --all
