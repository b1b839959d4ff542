#!/bin/sh
# The same as largest.sh, for an adaptive model. It needs about 5 GB of memory.
exec sh "$(dirname "$0")/largest.sh" --adaptive
