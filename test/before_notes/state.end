
3985364185 2055 7 2 1584
