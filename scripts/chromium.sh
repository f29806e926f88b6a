#!/bin/sh
# Starts Chromium for test/play.sh, with its profile in the scratch folder that `stet test` clears.
#
# screenshots.mjs removes the profile that it made about 50 ms after Chromium's main process ends.
# On a busy machine Chromium's network service is still writing there, and a good run fails with
# ENOTEMPTY. So that profile is left unused.
profile=$(mktemp -d) || exit
for argument; do
  shift
  case $argument in --user-data-dir=*) argument=--user-data-dir=$profile ;; esac
  set -- "$@" "$argument"
done
exec chromium "$@"
