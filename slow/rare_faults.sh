#!/bin/sh
# Tries the long logs with rare faults with ten seeds, which takes about a minute.
exec sh test/rare_faults.sh 10
