// Searches turn-taking games with three or more players and separate scores.

pub module
