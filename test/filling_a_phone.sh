#!/bin/sh
# Runs README.md's example of filling a phone, against a phone that does what the example prints.
set -eu

app=$(mktemp -d)
trap 'rm -rf "$app"' EXIT
mkdir "$app/src" "$app/phone"
cp jadwal.stet package.stet "$app"
cp src/*.stet "$app/src"
cp tests/fortnight.tests tests/helpers.tests "$app/phone"
sed -n '/^\*\*To fill a phone/,/^```$/p' README.md \
  | sed '1,/^```stet$/d; $d; s|local/jadwal|jadwal|' > "$app/phone/phone.stet"
cd "$app"

cat > phone/phone.tests <<'END'
import jadwal { Adjustments }
import system { FakeStdout }
import time
import ./fortnight { jakarta }
import ./helpers { wib }

data App {
  town: Town,
  reminders: List<Reminder>,
  now: Moment,
  after: Moment,
  held: List<Moment> = [],
  report: Text = "",
}

fn App.new(take town: Town, take reminders: List<Reminder>, now: Moment) -> App {
  var app = App { town, reminders, now, after: now }
  app.wait(0s)
  app
}

// Lets some alarms ring, and then tops up.
fn App.wait(edit self, delay: Duration) {
  now = @now + delay
  @now = now
  @held.retain(at => at > now)
  after = if @held.is_empty() { now } else { @after }

  var stdout = FakeStdout.new()
  with Console = edit stdout { @after = top_up(@town, @reminders, after, @held.size) }
  @obey(stdout.out.utf8_lossy())
}

// What README.md has an app do once its town, times or reminders have changed.
fn App.handle_change(edit self) {
  @wait(0s)
}

fn App.obey(edit self, printed: Str) {
  @report = ""
  for line in printed.lines() {
    if line.strip_prefix("set ") is some(moment) {
      @held.push(time.parse(moment) else panic("that's a moment"))
    } else {
      @report = line
    }
  }
}

test "after maghrib is adjusted, only its new time rings" {
  var app = App(jakarta(), [Reminder { prayer: :maghrib }], wib(1, "12:00:00"))
  app.wait(1h)
  app.town.adjust(Adjustments { maghrib: 3 })
  app.handle_change()
  expect app.held == List.filled_by(14, day => wib(day + 1, "18:17:00"))
  expect app.report == "get a newer timetable: the timetable has no times for 2027-01-15"
}
END

stet test phone/phone.stet
