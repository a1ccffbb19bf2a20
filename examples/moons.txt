# Two dips: white moons in middle blue diamonds, on a dark ground.
cloth 600 400
pleat 3 from left
pleat 2 from top
block both polygon 50%,4% 96%,50% 50%,96% 4%,50%
dip 30m
open
fold over top
block both circle 100,50% 36
block both circle 300,50% 36
block both circle 500,50% 36
dip 12s
