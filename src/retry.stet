// When to go back to a disk that has failed.

pub const retry_interval = 10s

pub data Retry { at: MonotonicTime = MonotonicTime.distant_past() }

// It's due until it's first put off.
pub fn Retry.is_due(self) -> Bool { Clock.monotonic() >= @at }

pub fn Retry.put_off(edit self) { @at = Clock.monotonic() + retry_interval }
