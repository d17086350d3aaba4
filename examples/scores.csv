id,province,math,physics,english
001,Hanoi,9,8,7
002,Hue,8,9,
003,Hue,8,9,6.5
004,Hanoi,10,9.25,0
005,Hue,5,,8
