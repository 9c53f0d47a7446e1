
2165136008 8248 13 2 4759
