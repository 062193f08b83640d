// What a date says, apart from how it was spelled, and the years that it allows.

pub type Era = bc | ad

// Nine digits reach back well past the first stone tools.
pub type Number = Int where 0 <= it <= 999_999_999
pub type Count = Int where 1 <= it <= 999_999_999
