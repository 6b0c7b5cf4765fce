#!/bin/sh
set -e
export CHROME="$PWD/host/high-contrast-chromium.sh"
for theme in dark light; do
  THEME=$theme stet test site/src/pixels/contrast.tests --browser --scripts
done
