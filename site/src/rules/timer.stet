// Counts the time that a card or a turn has had.

pub data Timer { length: Duration, elapsed: Duration = 0s } where length > 0s

pub fn Timer.is_done(self) -> Bool { @elapsed >= @length }

pub fn Timer.seconds_left(self) -> Int { (@length - @elapsed).ms().ceil_div(1000) }

pub fn Timer.fraction_left(self) -> F64 { max(1.0 - F64(@elapsed.ms()) / F64(@length.ms()), 0.0) }
