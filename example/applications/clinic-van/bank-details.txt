For the staff only.
