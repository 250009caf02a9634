// The numbers that the server enforces and the page explains.

pub const first_charm_count = 3
pub const candidate_count = 6

// Anyone can make an account, so these keep one person from filling the server.
pub const max_bracelets = 50
pub const max_pool_size = 300
pub const max_players = 12
