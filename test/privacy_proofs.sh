#!/bin/sh
# Fails if an export isn't named in the privacy proofs. Those for accounts are left to access.tests.
cd "$(dirname "$0")/../src" || exit
status=0
for file in *.stet; do
  case $file in account.stet | people.stet | reset.stet) continue ;; esac
  for name in $(sed -nE 's/^export (query|mutation) ([a-z0-9_]+).*/\2/p' "$file"); do
    if ! grep -qwF "${file%.stet}.$name" privacy.stet privacy_of_changes.stet; then
      echo "src/$file: $name has no proof in src/privacy.stet or src/privacy_of_changes.stet"
      status=1
    fi
  done
done
exit $status
