
2358418631 11615 34 2 4035
