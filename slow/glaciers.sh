#!/bin/sh
# Checks the layout of every glacier that a player can choose, and that there's room for its names.
# Run it from the project's top.
check() {
  report=$(stet eval --for 30m "site/src/$1" "$2(each(1..=9999))")
  echo "$report"
  [ "$report" = "$2(each(1..=9999)) => ok (all 9999 cases)" ]
}

check rules/landscape.tests check_layout &&
  check shapes/tags.tests check_tags &&
  check shapes/captions.tests check_captions
