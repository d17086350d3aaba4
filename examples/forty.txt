# Made-up combinations for the scores that the generate command writes.

# Sciences
A00 = math + physics + chemistry; math, physics
A01 = math + physics + english; math, physics
A02 = math + physics + biology; math, physics
B00 = math + chemistry + biology; math, chemistry
B03 = math + biology + literature; math, biology
B08 = math + biology + english; math, biology
C01 = literature + math + physics; literature, math
C02 = literature + math + chemistry; literature, math
C05 = literature + physics + chemistry; literature, physics
C08 = literature + chemistry + biology; literature, chemistry
D07 = math + chemistry + english; math, chemistry
D11 = literature + physics + english; literature, physics

# Humanities
A07 = math + history + geography; math, history
A08 = math + history + civics; math, history
A09 = math + geography + civics; math, geography
C00 = literature + history + geography; literature, history
C03 = literature + math + history; literature, math
C04 = literature + math + geography; literature, math
C14 = literature + math + civics; literature, math
C19 = literature + history + civics; literature, history
D01 = literature + math + english; literature, math
D09 = math + history + english; math, history
D14 = literature + history + english; literature, history
D15 = literature + geography + english; literature, geography

# These need subjects from both tracks.
A03 = math + physics + history; math, physics
A04 = math + physics + geography; math, physics
A06 = math + chemistry + geography; math, chemistry
B02 = math + biology + geography; math, biology

# Weighted
A00M = 2*math + physics + chemistry; math, physics
A00P = math + 2*physics + chemistry; physics, math
A01E = math + physics + 2*english; english, math
B00B = math + chemistry + 2*biology; biology, chemistry, literature
C00L = 2*literature + history + geography; literature, history
C00H = literature + 1.5*history + geography; history, english
D01M = literature + 2*math + english; math, english
D01E = literature + math + 2*english; english, literature
D14E = literature + history + 2*english; english
CORE = 0.35*math + 0.35*literature + 0.3*english
SCIENCE = 3*math + 1.25*physics + 1.25*chemistry + 1.25*biology + literature + english; math, physics, chemistry, biology
MATH = math; physics, english
