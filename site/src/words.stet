// Small pieces of English that several parts of the page need.

pub fn dollars(amount: Int) -> Text { "${amount.with_commas()}" }

expect dollars(14_000) == "$14,000"
