# A round board can't be drawn in text, so this one is built from named spaces and lines.
title Lily Pond

space N 0 100
space NE 87 50
space SE 87 -50
space S 0 -100
space SW -87 -50
space NW -87 50
space n 0 50
space ne 43 25
space se 43 -25
space s 0 -50
space sw -43 -25
space nw -43 25
space mid 0 0

line N NE SE S SW NW N
line n ne se s sw nw n
line N n mid s S
line NE ne mid sw SW
line SE se mid nw NW

side Frogs green
side Newts red
side Heron blue

piece F frog of Frogs
  step
  jump chain
piece N newt of Newts
  step
  capture by jump
piece H heron of Heron
  step
  capture by step

snapshot Dawn
  next Frogs
  F at SW sw S
  N at NE SE
  H at N

snapshot Noon
  F at sw S mid
  N at ne SE
  H at n

snapshot Dusk
  F at S NE
  N at se
  H at ne
