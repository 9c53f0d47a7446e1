
2266786344 8269 16 2 4812
