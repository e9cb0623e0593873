The town supports this application.
