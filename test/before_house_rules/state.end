
3985071357 31816 52 2 5638
