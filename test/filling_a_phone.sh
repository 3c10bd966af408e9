#!/bin/sh
# Runs README.md's example of filling a phone, against a phone that does what the example prints.
set -eu

app=$(mktemp -d)
trap 'rm -rf "$app"' EXIT
mkdir "$app/phone"
cp -r jadwal.stet package.stet src "$app"
cp tests/fortnight.tests tests/helpers.tests "$app/phone"
sed -n '/^## Filling a phone/,/^```$/p' README.md \
  | sed '1,/^```stet$/d; $d; s|local/jadwal|jadwal|' > "$app/phone/phone.stet"
cd "$app"

cat > phone/phone.tests <<'END'
import jadwal { Adjustments, ClockTime, Prayer, Schedule, Zone }
import random
import system { FakeStdout }
import time
import ./fortnight { jakarta }
import ./helpers { usual_day, wib }

data App {
  town: Town,
  reminders: List<Reminder>,
  now: Moment,
  after: Moment,
  held: List<Moment> = [],
  report: Text = "",
}

fn App.new(take town: Town, take reminders: List<Reminder>, now: Moment) -> App {
  var app = App { town, reminders, now, after: now }
  app.wait(0s)
  app
}

// Lets some alarms ring, and then tops up.
fn App.wait(edit self, delay: Duration) {
  now = @now + delay
  @now = now
  @held.retain(at => at > now)
  after = if @held.is_empty() { now } else { @after }

  var stdout = FakeStdout.new()
  with Console = edit stdout { @after = top_up(@town, @reminders, after, @held.size) }
  @obey(stdout.out.utf8_lossy())
}

// What README.md has an app do once its town, times or reminders have changed.
fn App.handle_change(edit self) {
  var stdout = FakeStdout.new()
  with Console = edit stdout { @after = refill(@town, @reminders, @now) }
  @obey(stdout.out.utf8_lossy())
}

fn App.obey(edit self, printed: Str) {
  @report = ""
  for line in printed.lines() {
    if line.strip_prefix("set ") is some(moment) {
      @held.push(time.parse(moment) else panic("that's a moment"))
    } else if line == "clear every alarm" {
      @held.clear()
    } else {
      @report = line
    }
  }
}

test "after maghrib is adjusted, only its new time rings" {
  var app = App(jakarta(), [Reminder { prayer: :maghrib }], wib(1, "12:00:00"))
  app.wait(1h)
  app.town.adjust(Adjustments { maghrib: 3 })
  app.handle_change()
  expect app.held == List.filled_by(14, day => wib(day + 1, "18:17:00"))
  expect app.report == "get a newer timetable: the timetable has no times for 2027-01-15"
}

// This is one of README.md's limits.
test "a prayer that's adjusted later just after it rang rings again" {
  var app = App(jakarta(), [Reminder { prayer: :maghrib }], wib(1, "18:00:00"))
  expect app.held.first() == wib(1, "18:14:00")
  app.wait(15m)
  app.town.adjust(Adjustments { maghrib: 3 })
  app.handle_change()
  expect app.held.first() == wib(1, "18:17:00")
}

// It stands for another town, or for the same one after a correction.
fn random_town(edit rng: random.Rng) -> Town {
  days = List.filled_by(10 + rng.below(30), day => Schedule {
    ..usual_day(day),
    isya: ClockTime { since_midnight: 1160 + rng.below(20) },
  })

  Town("Anywhere", Zone.all[rng.below(3)], days)
}

fn random_reminders(edit rng: random.Rng) -> List<Reminder> {
  List.filled_by(rng.below(8), _ => Reminder {
    prayer: Prayer.all[rng.below(8)],
    before: 10m * rng.below(3),
  })
}

test "whatever changes, the phone holds just the alarms that are now due soonest" (seed: u32) {
  var rng = random.new(seed)
  town = random_town(edit rng)
  var app = App(town, random_reminders(edit rng), wib(1, "12:00:00"))
  for _ in 0..10 {
    app.wait(1m * rng.below(3000))
    if rng.below(2) == 0 {
      match rng.below(3) {
        0 => app.town.adjust(Adjustments { maghrib: rng.below(11) - 5 })
        1 => app.town = random_town(edit rng)
        else => app.reminders = random_reminders(edit rng)
      }

      app.handle_change()
    }

    expect app.held == app.town.batch(app.reminders, app.now, 64).alarms.map(alarm => alarm.at)
  }
}
END

stet test phone/phone.stet
