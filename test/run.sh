#!/bin/sh
set -eu

"$PROGRAM" --day 1 > out
grep -q 'THE GRAND ROAD' out
