const bundle = Bounds { low: point(100, 200), high: point(300, 250) }

expect length("12.5") == 12.5
expect length(each("0", "-3", "1e7", "nan", "5mm", "")) fails BadWord { .. }
expect place("40,50%", bundle) == point(140, 225)
expect place("-10%,-1", bundle) == point(80, 199)

expect place(each("4", "4,", ",4", "1,2,3", "%,1", "1e308%,0", "inf,0"), bundle) fails BadWord {
  ..,
}

expect tenths(-0.01) == "0"
expect size_text(point(173.205, 100)) == "173.2 x 100 mm"
