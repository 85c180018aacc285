# hours

A Stet package that classifies every minute of activity under daily, weekly, consecutive-day and short-rest rules.
