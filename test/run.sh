#!/bin/sh
# Tries the built program, $PROGRAM. It runs in an empty folder.
set -eu

[ "$("$PROGRAM" grrrp | grep -c ruffle)" = 3 ]
