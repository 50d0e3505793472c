// The time of a report, which is told in two ways. After the clock is set back by up to a minute,
// the store's time stands still until the clock catches up. Orders and records go by that, as the
// store's rules do. But the iron goes on cooling, so all that's predicted goes by the clock.
pub data Now { stored: Moment, clock: Moment }
