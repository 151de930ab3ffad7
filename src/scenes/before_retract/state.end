
1206030358 3532 15 2 2245
