title Fox and Geese, Tuesday's playtest

board
      o-o-o
      |\|/|
      o-o-o
      |/|\|
  o-o-o-o-o-o-o
  |\|/|\|/|\|/|
  o-o-o-o-o-o-o
  |/|\|/|\|/|\|
  o-o-o-o-o-o-o
      |\|/|
      o-o-o
      |/|\|
      o-o-o

side Geese white
side Fox orange

piece G goose of Geese
  step up up-left up-right left right
piece F fox of Fox
  step
  capture by jump chain

snapshot Setup
  next Geese
      . . .
      . . .
  . . . F . . .
  . . . . . . .
  G G G G G G G
      G G G
      G G G

snapshot First blood
      . . .
      . . .
  . . . . . . .
  . . . . . . .
  G F . G G G G
      G G G
      G G G

snapshot The geese advance
      . . .
      . . .
  . . . . . . .
  . . . G . G .
  G F . G G . G
      G . G
      G G G

snapshot After tea
      . . .
      . F .
  . . G . . G .
  . . G . G . .
  . . . G . G G
      G . G
      . . .

snapshot Cornered
      . . F
      G . .
  . . . . G . .
  . . G . G . .
  . . . G . G G
      G . G
      . . .
