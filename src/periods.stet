// Stretches of a recording's time.

// The end is the first instant after the period.
pub data Period { start_ms: Size, end_ms: Size } where start_ms < end_ms

pub fn Period.length_ms(self) -> Size { @end_ms - @start_ms }
