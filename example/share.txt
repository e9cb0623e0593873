# The documents that reviewers may see. Everything else is withheld.
proposal.txt
letters/*
