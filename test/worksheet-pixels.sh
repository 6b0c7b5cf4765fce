#!/bin/sh
exec stet test site/src/pixels/worksheet.tests --browser --scripts
