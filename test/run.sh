#!/bin/sh
# Checks the built program's help and exit codes. It runs in an empty folder.
set -eu

"$PROGRAM" --help | grep -q usage

printf 'cue 1 Thunder\nrun true\n' > good.cues
"$PROGRAM" check good.cues | grep -q Thunder

code=0
"$PROGRAM" check missing.cues 2> errors || code=$?
[ "$code" = 1 ]
grep -q 'no such file or folder' errors
