#!/bin/sh
# Gives a built program a number of places that's only known as it runs. One outside 0 to 12 has to
# stop it, even if the notice would have no area.
set -e
mkdir -p tmp

cat > tmp/places.stet <<'END'
import requisitions { Area, examine }

data Caveat { title: Text }

const acre: Area = "1 acre"

fn main() {
  [job, number] = Env.args() else panic("give a job and a number")
  places = number.to_int() else panic("give a number")
  if job == "convert" {
    Console.print(acre.text_in(:acres, places))
  } else {
    Console.print("{examine(Caveat { title: "A1" }, :acres, _ => true, places).is_empty()}")
  }
}
END

stet build tmp/places.stet -o tmp/places > tmp/places.log 2>&1 || { cat tmp/places.log; exit 1; }

[ "$(tmp/places convert 0)" = '1 acre' ]
[ "$(tmp/places convert 12)" = '1.000000000000 acres' ]
[ "$(tmp/places examine 0)" = true ]
[ "$(tmp/places examine 12)" = true ]

for job in convert examine; do
  for places in 13 -1 256; do
    if tmp/places $job $places > tmp/places.log 2>&1; then
      echo "$job accepted $places places"
      exit 1
    fi

    grep -qF 'not a valid Places' tmp/places.log || { cat tmp/places.log; exit 1; }
  done
done

rm tmp/places.stet tmp/places.log tmp/places
