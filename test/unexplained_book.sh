#!/bin/sh
# Runs the built server on data that was saved before a reason could be filled in.
cd "$(dirname "$0")" || exit
exec python3 unexplained_book.py "$PROGRAM"
