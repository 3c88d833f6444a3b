
3702251165 7408 12 3 5025
