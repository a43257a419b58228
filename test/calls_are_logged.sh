#!/bin/sh
# The proofs only see the calls that calls.stet logs, and no claim can rule out a call of a trait's
# member. So this checks that the package's other files don't call the listing themselves.

pattern='listing\.(fetch|insert|delete)\(|Listing\.(fetch|insert|delete)'

if ! grep -Eq "$pattern" calls.stet; then
  echo "the pattern no longer matches the calls in calls.stet"
  exit 1
fi

for file in *.stet; do
  if [ "$file" != calls.stet ] && grep -EHn "$pattern" "$file"; then
    echo "make that call through calls.stet"
    exit 1
  fi
done
