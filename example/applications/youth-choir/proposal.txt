Sheet music and an accompanist for a year.
