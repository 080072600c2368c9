#!/bin/sh
# Checks the layout of every glacier that a player can choose. Run it from the project's top.
report=$(stet eval --for 10m site/src/rules/landscape.tests 'check_layout(each(1..=9999))')
echo "$report"
[ "$report" = 'check_layout(each(1..=9999)) => ok (all 9999 cases)' ]
