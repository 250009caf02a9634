// The numbers that the server enforces and the page explains.

pub const first_charm_count = 3
pub const candidate_count = 6
pub const max_clue_size = 3

// The most characters in a charm, and in a thing's name. Saved games have to fit these, so they
// can't be lowered.
pub const max_charm_length = 20
pub const max_thing_length = 40

// How many of an anniversary's candidates are drawn from the old targets.
pub const returning_count = 3

// How many years apart a host may put the anniversaries.
pub const min_interval = 3
pub const max_interval = 10

// How long a year waits for its clue, or its guesses, before any player may hurry it.
pub const patience = 24h

// Anyone can make an account, so these keep one person from filling the server.
pub const max_bracelets = 50
pub const max_pool_size = 300
pub const max_players = 12
pub const max_years = 100
