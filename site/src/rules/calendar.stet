// The span of a reign.

pub const coronation = 1501
pub const years_per_issue = 5
pub const issue_count = 6
pub const reign_length = years_per_issue * issue_count

// The reign ends with the Great Assize, where the crown is settled.
pub const assize_year = coronation + reign_length

pub type Year = Int where coronation <= it <= assize_year

pub fn queens_age(year: Year) -> Int { 30 + year - coronation }
