#!/bin/sh
# Runs the network with one marked earthquake, and with as many as are allowed.
set -e
script="$(dirname "$0")/network.py"
DATA=one "$script" 20 10 1
DATA=most "$script" 8 6 20
