title Chase

board
  o-o-o-o
  | | | |
  o-o-o-o

side Fox orange
side Geese white

piece F fox of Fox
  step
  capture by jump chain
piece G goose of Geese
  step left right

snapshot Start
  next Fox
  F G . .
  . . G .

snapshot After lunch
  F at d1
  G at a1
