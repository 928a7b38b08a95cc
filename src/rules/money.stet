// Amounts are whole cents of the agency's one currency.

// The upper limit only catches a slip of the keyboard, and keeps every sum far from overflow.
pub type HourlyCents = Int where 1 <= it <= 10_000_000

pub type Percent = Int where 0 <= it <= 100
