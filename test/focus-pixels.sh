#!/bin/sh
exec stet test site/src/pixels/focus.tests --browser --scripts
