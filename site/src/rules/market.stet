// The numbers in the rules of an invented market.

pub const name = "Millrace Farmers Market"

// Bought-in goods may make up this percentage of a stall's expected sales, and no more.
pub const resale_limit = 20

// A crop is still the grower's own if no more than this percentage of it is bought in.
pub const top_up_limit = 10

// Bought-in goods have to come from within this many miles of the market.
pub const radius = 50
