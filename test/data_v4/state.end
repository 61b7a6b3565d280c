
1786168283 33387 68 2 2259
