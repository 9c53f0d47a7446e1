
940364055 9168 14 2 5085
