scale 12 7 9
