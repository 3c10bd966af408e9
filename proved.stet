// Rules that compare two calls. This file is only here for its proofs.

import time { Date }
import ./jadwal { Prayer, Town }

// An adjusted time differs from the published one by exactly that prayer's adjustment.
pub fn adjustments_are_exact(town: Town, date: Date, prayer: Prayer) -> Bool {
  claim if succeeds { result }

  match (town.published(date).get(prayer), town.schedule(date).get(prayer)) {
    (some(published), some(adjusted)) =>
      adjusted.since_midnight - published.since_midnight == town.adjustments().get(prayer)
    (none, none) => true
    else => false
  }
}
