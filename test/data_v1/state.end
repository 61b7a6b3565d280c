
3673379229 40226 60 2 1968
