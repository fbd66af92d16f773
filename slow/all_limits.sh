#!/bin/sh
# Tries the most projects, with the most pieces, on the most remnants, with the most flaws. It takes
# about three minutes. Set PROGRAM to the built server's full path, and PORT to a free port.
set -e
script="$(cd "$(dirname "$0")/../test" && pwd)/full_size.py"
folder=$(mktemp -d)
trap 'rm -r "$folder"' EXIT
cd "$folder"
"$script" 20
