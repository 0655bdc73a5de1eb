// How a sum of money is written.

pub fn pounds(amount: Int) -> Text { "£{amount.with_commas()}" }
