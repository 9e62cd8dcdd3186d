#!/bin/sh
# Runs bench/catalogue.stet, whose times only mean something in an optimized build.
set -eu

stet build bench/catalogue.stet -o tmp/catalogue
tmp/catalogue
