A used van, to bring check-ups to three outlying towns.
