#!/bin/sh
# Runs the built server on data that was saved before a wording's key had its date.
cd "$(dirname "$0")" || exit
exec python3 old_book.py "$PROGRAM"
