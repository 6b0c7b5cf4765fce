#!/bin/sh
# These tests start a program to read their screenshots, so a plain `stet test` leaves them out.
set -e
export CHROME="$PWD/host/high-contrast-chromium.sh"
for theme in dark light; do
  THEME=$theme stet test site/src/screens/pixels.tests --only high-contrast --browser --scripts
done
