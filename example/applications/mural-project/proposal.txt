A mural of the town's history on the depot's wall.
