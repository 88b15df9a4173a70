// The fast guesser's names for the levels of model.stet, by the length of their contexts. They're
// tried in this order.
pub const six_level = 0
pub const four_level = 1
pub const three_level = 2
pub const two_level = 3
pub const one_level = 4
pub const anywhere_level = 5

// A claim about the guesses so far takes the number of levels that have been tried.
pub const through_six = six_level + 1
pub const through_four = four_level + 1
