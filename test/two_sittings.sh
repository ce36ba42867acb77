#!/bin/sh
# One run of a program saves a world to a file, and a second run carries on with it.
set -eu

folder=$(mktemp -d)
trap 'rm -r "$folder"' EXIT
stet build demo/sittings.stet --dev -o "$folder/sittings"
cd "$folder"

./sittings first
./sittings second > printed
diff - printed <<END
hp=12 is_loyal=true
health=12.75 mana=33
health=20 mana=30
END
