#!/bin/sh
# Checks the large dated club again, with starts whose games are shorter or longer than their league's.
exec python3 "$(dirname "$0")/dated.py" --lengths
