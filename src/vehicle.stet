// Loads and capacities are whole numbers in one unit, which the company chooses.
pub const max_load = 1_000_000_000
pub type Load = Int where 1 <= it <= max_load

pub type VehicleName = Text where 1 <= it.size <= 100

pub data Vehicle { capacity: Load }
