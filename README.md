# The Age in the Cask

An HTTP service on Postgres that follows whisky through a distillery's casks and tanks, and says what
its label may claim.
