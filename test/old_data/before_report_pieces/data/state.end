
672531027 9986 7 3 9089
7
