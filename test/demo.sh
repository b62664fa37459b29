#!/bin/sh
# Runs the built demo for a whole day, and checks how it ends.
set -e
stet build demo/main.stet -o tmp/demo-under-test
output=$(tmp/demo-under-test)
echo "$output"
echo "$output" | grep -q '^The processor slept 99\.9[0-9]*% of the time\.$'
echo "$output" | grep -q ' 22:00:01 to 22:00:16: 6 shot, 0 missed, 6 saved; 6 left to right, '
echo "$output" | grep -q '^Summaries on the card: 13 of 13$'
echo "$output" | grep -q '^Tuned thresholds: 18 of 18 animals, 0 empty pictures, '

status=0
tmp/demo-under-test 0 || status=$?
test "$status" = 2
