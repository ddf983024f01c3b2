
1280356777 8507 14 2 4393
