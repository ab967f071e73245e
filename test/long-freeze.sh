#!/bin/sh
# A 15-member roster renews for 1000 periods, while clients hear it promptly, too late or not at all.
set -e

members=$(seq -f 'm%g' -s ' ' 15)
cat > scenario <<END
maintainers $members
founders 8 of $members
releases renew every 100 and last 250
mirror hub
mirror far lags 200
mirror ice lies freeze rewind redate
client server uses ice far hub
client laptop uses far
client kiosk uses ice
at 0 m1 releases 1 alder
at 140 m2 releases 2 birch
end 100040
END

cat > expected <<END
maintainers
  published release 2 (birch), expires at 100250
client server: up to date
  trusts release 2 (birch), expires at 100250
client laptop: up to date
  trusts release 2 (birch), expires at 100050
  lapses: 998, first at 250
client kiosk: expired
  no longer trusts release 1 (alder), expired at 250
  lapses: 1, first at 250
END

"$PROGRAM" scenario > report
grep -v -e roster -e rejected -e '^$' report | diff expected -
