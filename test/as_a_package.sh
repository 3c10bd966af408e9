#!/bin/sh
# Runs an app that was written before reminders had days, and then README.md's first program. It
# adds jadwal as a user would, since what an app may print of a package's records is narrower than
# what the tests here may.
set -eu

app=$(mktemp -d)
trap 'rm -rf "$app"' EXIT
mkdir "$app/library" "$app/app" "$app/app/src"
cp -r jadwal.stet package.stet src "$app/library"

# For the lines that rule out panics, `stet add` would spend two minutes proving again what
# `stet prove` already has. They have no say in what an app can print or save.
for file in "$app"/library/*.stet "$app"/library/src/*.stet; do
  sed '/^must .*panic/d' "$file" > "$app/stripped"
  mv "$app/stripped" "$file"
done

cp package.stet README.md "$app/app"
cd "$app/app"

cat > src/main.stet <<'END'
import bytes { Bytes }
import local/jadwal { Alarm, Reminder, Timetable }
import time

const sheet = """
  town,zone,date,imsak,subuh,terbit,dhuha,dzuhur,ashar,maghrib,isya
  Jakarta,WIB,2027-01-01,04:09,04:19,05:38,06:08,12:00,15:26,18:14,19:29
  """

const reminders = [Reminder { prayer: :subuh, before: 5m }]

data Pending { alarms: List<Alarm> }

Pending is Bytes

fn main() {
  var timetable = Timetable()
  timetable.add_csv(sheet)
  now = time.parse("2027-01-01T01:00:00+07:00") else panic("that's a moment")
  pending = Pending { alarms: timetable.town("Jakarta").next_alarms(reminders, now) }
  if bytes.try_decode<Pending>(bytes.encode(pending)) != pending { panic("it didn't load") }
  Console.print("{reminders[0]}\n{pending.alarms[0]}")
}
END

stet add ../library local/jadwal
stet run src/main.stet > printed
diff - printed <<'END'
Reminder { prayer: subuh, before: 300s }
Alarm { at: 2026-12-31T21:14:00.000Z, reminder: Reminder { prayer: subuh, before: 300s }, event: Event { prayer: subuh, date: 2027-01-01, time: 04:19, at: 2026-12-31T21:19:00.000Z } }
END

# Prints README.md's first block in this language.
block() { sed -n "/^\`\`\`$1\$/,\$p" README.md | sed '1d; /^```$/,$d'; }

block stet > src/first.stet
stet run src/first.stet > printed
block text | diff - printed
