
3406725310 21186 38 2 5429
