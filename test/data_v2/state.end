
2354222129 19660 39 2 2003
