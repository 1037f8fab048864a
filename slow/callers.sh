#!/bin/sh
# A day's 25,000 calls. Run it in an empty folder, with the built program's path in PROGRAM.
exec "$(dirname "$0")/../test/callers.sh" 60
