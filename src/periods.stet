// Stretches of time, in whole minutes.

// Minutes since the start of 1970, in UTC.
pub type Minute = Int

// It includes its start and not its end, so periods that meet share no minute.
pub data Period { start: Minute, end: Minute } where start < end

pub fn Period.minutes(self) -> Int { @end - @start }

pub fn Period.has(self, minute: Minute) -> Bool { @start <= minute < @end }
