
456209549 7450 14 2 4830
