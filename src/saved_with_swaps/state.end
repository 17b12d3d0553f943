
2316536570 10540 27 2 4167
