..........
.###..###.
..........
.###..###.
..........
