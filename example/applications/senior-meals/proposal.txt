Weekend meals for sixty people who live alone.
