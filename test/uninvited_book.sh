#!/bin/sh
# Runs the built server on data that was saved before more lines could be invited.
cd "$(dirname "$0")" || exit
exec python3 uninvited_book.py "$PROGRAM"
