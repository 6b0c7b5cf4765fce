#!/bin/sh
exec stet test site/src/pixels/evidence.tests --browser --scripts
