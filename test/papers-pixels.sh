#!/bin/sh
exec stet test site/src/pixels/papers.tests --browser --scripts
