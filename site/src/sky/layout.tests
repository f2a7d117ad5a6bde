const laptop = Layout { width: 880.0, height: 800.0 }

expect laptop.origin() == vec2(440.0, 136.0)
expect laptop.point(Spot { column: -7, row: 5 }) == vec2(160.0, 536.0)
expect Layout { width: 3000.0, height: 800.0 }.column_width() == 48.0
