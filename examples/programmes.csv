programme,combination,places,floor,province
Medicine,A,1,,
Engineering,A,1,,
Law,D,1,,
Teaching,D,3,17,Hue
