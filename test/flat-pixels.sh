#!/bin/sh
exec stet test site/src/pixels/flat.tests --browser --scripts
