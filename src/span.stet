// A stretch of time. It includes its start but not its end, so back-to-back spans don't overlap.
pub data Span { start: Moment, end: Moment } where start < end

// Returns none unless the end is after the start.
pub fn Span.of(start: Moment, end: Moment) -> Span? {
  if start < end { Span { start, end } } else { none }
}

pub fn Span.length(self) -> Duration { @end - @start }

pub fn Span.overlaps(self, other: Span) -> Bool {
  // Two spans overlap unless one of them is over by the time that the other starts.
  claim result == not (@end <= other.start or other.end <= @start)

  max(@start, other.start) < min(@end, other.end)
}

pub fn Span.contains(self, other: Span) -> Bool { @start <= other.start and other.end <= @end }
