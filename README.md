# lookahead

A Stet package that searches turn-taking games with three or more players and separate scores.
