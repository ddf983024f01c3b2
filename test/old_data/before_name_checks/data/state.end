
3690162051 8850 13 2 4713
