#!/bin/sh
# Starts Chromium in the high-contrast theme that THEME names, since test_tabs has no step for that.
[ "$THEME" = dark ] && set -- --force-dark-mode "$@"
exec "$(command -v chromium || command -v chromium-browser || command -v google-chrome)" --force-high-contrast "$@"
