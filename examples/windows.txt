# The classic: pleat both ways, and clamp a square between two boards.
cloth 600 600
pleat 5 from left
pleat 5 from top
block both polygon 50%,4% 96%,50% 50%,96% 4%,50%
dip 15m
