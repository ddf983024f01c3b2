
1400309362 10173 17 2 4659
