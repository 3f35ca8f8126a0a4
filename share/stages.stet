// Where a haircut day stands.

pub type Stage = upcoming | today | past | canceled

// Barbers can be asked to it, and their replies logged.
pub fn Stage.is_open(self) -> Bool { self is :upcoming | :today }

// Its turnout can be recorded.
pub fn Stage.has_begun(self) -> Bool { self is :today | :past }
