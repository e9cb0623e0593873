application,pages,subjects,parties
after-school-chess,12,youth,Eastside Middle School
clinic-van,34,health,Valley Free Clinic; Ruth Okafor
community-garden,18,food; nature,Elm Street Neighbors
creek-cleanup,15,nature; youth,Friends of Mill Creek
mural-project,20,arts,Downtown Arts Guild
pantry-freezer,26,food,St. Mark's Church
senior-meals,22,food; health,Meals for Elders
youth-choir,14,arts; youth,St. Mark's Church; Tom Reyes
