#!/bin/sh
# Audits a plan for the longest period allowed, 600 months, with a tight cap on every year.
# It takes about a minute. Set PROGRAM to the built program's full path.
set -eu

audit=$(cd "$(dirname "$0")/../test" && pwd)/audit.py
folder=$(mktemp -d)
trap 'rm -r "$folder"' EXIT
cd "$folder"
python3 "$audit" longest
