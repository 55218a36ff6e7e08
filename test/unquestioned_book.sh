#!/bin/sh
# Runs the built server on data that was saved before a three-letter name raised a question.
cd "$(dirname "$0")" || exit
exec python3 unquestioned_book.py "$PROGRAM"
