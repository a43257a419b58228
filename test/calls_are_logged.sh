#!/bin/sh
# The proofs only see the calls that calls.stet logs, and no claim can rule out a call of a trait's
# member. So this checks that the package's other files don't call the listing themselves.

# Prints each fetch, insertion or deletion that isn't the stock's, the log's or proved.stet's port's,
# whatever the listing is called there.
direct_calls() {
  sed -E 's/(^|[^[:alnum:]_.])([Ss]tock|log|CallLog|Database)\.(fetch|insert|delete)/\1/g' "$1" |
    grep -En '[.@](fetch|insert|delete)([^[:alnum:]_]|$)'
}

if [ "$(direct_calls calls.stet | wc -l)" -ne 4 ]; then
  echo "the search no longer finds just the four calls in calls.stet"
  exit 1
fi

for file in *.stet; do
  if [ "$file" != calls.stet ] && direct_calls "$file"; then
    echo "$file: make that call through calls.stet"
    exit 1
  fi
done
