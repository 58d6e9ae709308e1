// The switch on a stretch's warming cable.

pub type Cable = off | on

pub fn Cable.is_on(self) -> Bool { self is not :off }
