// Limits that the server enforces and the page mentions.
pub const max_team_size = 8
pub const max_choices = 5
pub const max_questions = 50
