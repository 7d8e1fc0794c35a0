// How many neighbors one request may name.
pub const max_choices = 5
