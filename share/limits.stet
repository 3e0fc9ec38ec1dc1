// Limits that the server enforces and the page mentions.
pub const max_team_size = 8
