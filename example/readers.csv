reader,subjects,connections
Ada,arts; youth,St Marks Church
Ben,food; nature,
Carmen,health; food,Ruth Okafor; Rotary Club?
Dev,youth; nature,mural-project
Ella,arts; health,
