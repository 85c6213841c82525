#!/bin/sh
# Follows each of README.md's shell examples in turn, against the built server, and checks the
# answers that it shows. The plot that they move readings to has a logger of its own, and no example
# may cost it any of that logger's readings.
set -eu
project=$(cd "$(dirname "$0")/.." && pwd)
command -v curl >/dev/null || { echo "curl isn't installed" >"$SKIP_FILE"; exit 0; }
ln -s "$project/sample" sample
sed "s|^api=.*|api=$URL|" "$project/README.md" | awk '
  /^```$/ { file = "" }
  file { print > file }
  /^```sh$/ { file = sprintf("example%02d", ++count) }
  /^```json$/ { file = sprintf("shown%02d", count) }'

"$PROGRAM" >log 2>&1 &
server=$!
trap 'kill $server' EXIT
curl -s --retry 20 --retry-delay 1 --retry-connrefused "$URL/healthz" >/dev/null

fail() { echo "$1" >&2; exit 1; }

# The pool's own logger reads 21 °C every hour, from the 1st until the end of this day.
own_log() {
  echo time,temperature_c
  for day in $(seq "$1"); do seq -f "2026-03-0${day}T%02g:05,21" 0 23; done
}

own_readings() {
  call "$farm/plots/$pool/readings?from=2026-03-01&to=2026-03-31" | grep -o ':21\.00,' | wc -l
}

# A shown answer is wrapped, and has "…" wherever it leaves something out.
is_as_shown() {
  pattern=$(sed 's/^ *//; s/[][]/\\&/g; s/…/*/g' "$1" | tr -d '\n')
  case $(tr -d '\n' <replies) in $pattern) ;; *) return 1 ;; esac
}

pool=
for example in example*; do
  had_pool=$pool
  . "./$example" >replies
  if grep '"error"' replies; then fail "$example was refused"; fi
  shown=shown${example#example}
  [ ! -f "$shown" ] || is_as_shown "$shown" || fail "$example answered $(cat replies)"
  [ -n "$pool" ] || continue
  [ -n "$had_pool" ] || own_log 2 | upload - "$farm/plots/$pool/readings" >/dev/null
  [ "$(own_readings)" -eq 48 ] || fail "$example lost the pool's own readings"
done

# The move has been undone, so the pool can take its own logger's next download.
own_log 3 | upload - "$farm/plots/$pool/readings" >/dev/null
[ "$(own_readings)" -eq 72 ] || fail "the pool's own readings are left out after a move is undone"
