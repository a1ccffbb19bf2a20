# Sekka: a strip folded into equilateral triangles opens as six-pointed flowers.
cloth 693 600
pleat 6 from top
triangles 60 from left
block both circle 0,100% 16
block both circle 100%,100% 16
block both circle 50%,0 16
dip 20m
