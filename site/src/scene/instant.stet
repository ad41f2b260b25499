import ../rules/calendar { Hour }

// A moment of the world's time, between its whole hours, so that things can move smoothly.
pub data Instant { hour: Hour, part: F32 = 0 }

pub fn Instant.hours_since(self, earlier: Hour) -> F32 { F32(@hour - earlier) + @part }
