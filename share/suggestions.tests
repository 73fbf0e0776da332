const topics = [
  Topic("Parkeerdruk in de wijk", "Er komt een garage onder het plein."),
  Topic("The tower would be too tall", "It shades gardens in winter."),
]

expect best_for("Waar moeten we PARKEREN?", topics) == [0]
expect best_for("Parkeren? And the tower's shade!", topics) == [1, 0]
expect best_for("My garden is in the shade all winter.", topics) == [1]
expect best_for("My garden is lovely in winter.", topics).is_empty()
expect best_for("I would like that.", topics).is_empty()
expect best_for("", topics).is_empty() and best_for("The tower.", []).is_empty()
