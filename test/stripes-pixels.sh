#!/bin/sh
exec stet test site/src/pixels/stripes.tests --browser --scripts
