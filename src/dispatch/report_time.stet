// The time of a report, which is told in two ways. After the clock is set back by up to a minute,
// the store's time stands still until the clock catches up. Orders and records go by that, as the
// store's rules do. But the iron goes on cooling, so all that's predicted goes by the clock.
import server/saved_state { Tx }

pub data ReportTime { stored: Moment, clock: Moment }

// The clock is only used where it's behind the store's time, so the two are usually the same.
pub fn of(tx: Tx) -> ReportTime {
  ReportTime { stored: tx.now, clock: min(Clock.now(), tx.now) }
}
