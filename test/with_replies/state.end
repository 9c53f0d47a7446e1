
3378944899 8745 13 2 5084
