#!/bin/sh
# Runs the built server with years of grants, and with the largest reports that a code can send.
cd "$(dirname "$0")" || exit
exec python3 large_book.py "$PROGRAM"
