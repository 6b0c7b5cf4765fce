#!/bin/sh
exec stet test site/src/pixels/verdict.tests --browser --scripts
