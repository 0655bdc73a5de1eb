// The century is ten digging seasons, one in each decade.

pub const season_weeks = 10
pub const final_year = 2026

// Every price is a number of weekly wages. `shelves` is how many samples the store can hold.
pub table Season | year: Int | wage: Int | shelves: Int {
  first          | 1926      | 5         | 2
  second         | 1936      | 6         | 4
  third          | 1946      | 8         | 6
  fourth         | 1956      | 10        | 8
  fifth          | 1966      | 12        | 10
  sixth          | 1976      | 15        | 13
  seventh        | 1986      | 18        | 16
  eighth         | 1996      | 22        | 19
  ninth          | 2006      | 26        | 22
  tenth          | 2016      | 30        | 25
}

pub fn Season.next(self) -> Season? { Season.all.get(Int(self) + 1) }
