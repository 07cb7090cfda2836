15
