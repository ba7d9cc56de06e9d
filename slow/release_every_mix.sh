#!/bin/sh
# Releases a program for every set of the package's calls. Run it from the package's folder.
exec test/release.sh --every-mix
