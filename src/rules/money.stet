// Amounts are whole cents of the agency's one currency.

// The upper limit only catches a slip of the keyboard, and keeps every sum far from overflow.
pub type HourlyCents = Int where 1 <= it <= 10_000_000

pub type Percent = Int where 0 <= it <= 100

// An hourly rate in cents, times a percent, times minutes, is an exact amount in these units. It's
// rounded once for each line of a statement, and never in the agency's favor.
pub const units_per_cent = 60 * 100

pub fn cents_to_pay(units: Int) -> Int { units.ceil_div(units_per_cent) }

pub fn cents_to_bill(units: Int) -> Int { units.floor_div(units_per_cent) }
