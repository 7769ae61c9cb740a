# Player Cohort Drill Down

A full-screen terminal program that opens a game's advertising results by campaign, country and
install week, comparing players only at ages they have all had time to reach.
