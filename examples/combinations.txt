A = math + physics; math
D = math + 1.5*english; english
