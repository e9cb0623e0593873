A walk-in freezer, so that the pantry can offer meat.
