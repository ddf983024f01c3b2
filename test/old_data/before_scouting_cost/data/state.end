
3168753541 8098 13 2 4393
