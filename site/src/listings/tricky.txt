p 0 0, u 2 3; 17; -2 4 -1 3 -3 3 -5 5 by 0 3, 1 7 0 3 4 10 -2 7 by 2 6, 0 5 4 10 4 11 -10 0 by 4 -1
g 0 0, u 4 -1; 17; -1 3 -2 0 -3 3 -1 5 by 1 3, -1 4 1 8 1 12 -7 2 by 4 -1, 4 5 -2 2 2 7 3 7 by 4 0
w 0 0, m 2 -2; 19; 0 2 -3 4 -3 6 -3 4 by -2 2, 4 7 -3 0 1 4 4 10 by -4 6, 4 5 0 7 5 12 -3 5 by 2 -2
s 0 0, o 4 -1; 17; 4 9 -2 7 2 15 -3 10 by -4 1
y 0 0, j 2 2; 14; -2 2 -1 3 -3 2 -4 2 by 4 0, 2 7 -1 3 3 8 1 8 by -1 6, -1 3 2 4 3 7 -5 -1 by 1 4, 5 8 1 7 9 12 -2 7 by -4 1
p 0 0, l 3 -3; 15; -2 0 -1 7 -3 7 -9 1 by 3 -3, 1 7 -3 0 0 7 1 8 by 2 3, 1 5 2 6 3 10 -3 0 by 4 0
z 0 0, m 2 -2; 18; -2 8 6 7 4 15 -9 2 by 0 -6, -2 4 3 5 1 9 -7 -1 by 4 -5, -2 2 -3 2 -4 4 -4 5 by 4 1, 4 5 0 4 4 9 0 5 by 2 3
i 0 0, x 4 0; 15; -1 3 6 8 5 11 -9 -3 by 0 -6, -1 3 -1 3 -1 5 -2 2 by 0 3, 2 7 -2 3 0 10 4 8 by 2 4, 4 6 3 8 7 14 -4 2 by 2 -4
q 0 0, s 4 -1; 19; 3 8 -2 4 1 7 -1 9 by -1 4, 4 9 1 6 8 11 -2 8 by 0 -3, -1 2 -1 8 -1 10 -8 3 by 4 -1
c 0 0, v 4 1; 15; 4 6 5 9 10 15 -5 1 by -2 -6, -1 3 5 9 6 12 -10 -2 by 0 -6, -1 2 -1 6 -2 5 -7 0 by 4 0, 6 9 1 7 9 16 2 8 by 0 -2
y 0 0, o 4 -3; 14; -1 1 -4 3 -5 3 -4 5 by 2 4, 2 4 -2 3 0 7 0 6 by 4 0, 3 10 -4 -3 -1 7 6 14 by 0 6, -1 3 3 7 4 9 -7 -1 by 3 -1
a 0 0, y 2 2; 16; 6 8 -1 5 5 13 2 9 by -6 2, -2 2 1 8 0 7 -9 -2 by 2 0, 1 6 6 7 8 13 -6 -1 by 0 1, 2 5 -1 5 1 10 0 6 by 0 4
d 0 0, t 2 3; 15; -1 4 5 10 6 12 -10 -4 by 2 -3, -2 2 -1 7 -3 5 -9 3 by 4 3, 4 8 1 3 6 10 1 6 by 0 6
v 0 0, p 4 -2, p 7 -4; 23; 4 8 -2 6 2 14 -1 10 by 3 -2
e 0 0, i 4 0; 18; 1 6 -2 1 -1 7 2 5 by -2 3, 4 9 -2 2 2 11 6 11 by -2 6, -1 2 -2 8 -3 10 -9 1 by 6 0
i 0 0, z 4 0; 17; -1 5 6 8 5 13 -9 -2 by 0 -6, 6 9 0 6 9 15 0 9 by -2 2, 1 6 2 5 6 8 -4 4 by 2 1, 0 9 -2 1 -2 8 2 11 by 0 6
b 0 0, h 3 -3; 21; 1 8 -4 -1 -3 5 3 12 by -3 1, -2 9 0 7 3 14 -8 8 by 0 -3
g 0 0, s 4 0; 18; 4 9 4 8 9 14 -4 5 by -4 0, -1 3 2 4 1 7 -5 1 by 4 1, 5 9 0 3 7 12 2 8 by -3 0, -1 4 -2 1 -3 5 -2 6 by 4 0
m 0 0, a 2 -3; 20; -2 0 -3 7 -5 6 -9 1 by 4 0, -2 6 -4 0 -6 2 2 10 by 0 3, 5 9 -3 3 4 12 5 11 by 0 2, 2 7 1 5 5 11 -1 4 by -2 0
u 0 0, q 2 -4; 19; 4 4 -3 7 1 11 -3 7 by -4 0, -1 3 -2 3 -2 6 -2 5 by -2 4, -1 7 -5 -4 -6 2 4 12 by -2 10, 5 9 -5 1 3 10 4 14 by -2 5
e 0 0, l 2 -3, f 4 0; 22; -1 4 -4 1 -4 4 0 5 by 2 0, -1 0 0 6 -1 5 -7 -1 by 2 -4, 1 2 2 4 3 5 -3 -1 by 6 -3, -1 10 1 7 6 14 -8 8 by 0 -3
e 0 0, d 2 -3; 19; -2 4 -4 3 -6 7 -5 8 by 0 3, 5 9 -3 -1 2 8 6 12 by -1 -1
j 0 0, o 2 4; 16; 3 8 4 4 7 12 -1 4 by -1 -4, -2 3 4 8 3 8 -8 -2 by 2 -5, 1 8 5 11 10 18 -10 2 by -2 -4
n 0 0, p 2 -3; 19; 0 2 -4 2 -4 4 0 5 by -2 4, -2 2 -1 5 -3 6 -4 -1 by 2 2, 4 8 0 4 4 12 1 4 by 0 3, 2 5 -4 -1 -2 4 6 9 by -1 3
d 0 0, k 2 -2; 18; 5 8 0 7 6 15 1 8 by -2 0, -2 3 0 7 -2 6 -9 0 by 2 -2, 1 6 4 7 8 13 -6 0 by 2 -6, 3 4 -3 1 1 5 2 7 by -1 1
z 0 0, x 2 -3, i 4 0; 21; 4 10 1 7 5 17 1 3 by -2 -4, -1 3 1 4 0 5 -5 2 by 3 -5, -1 7 3 7 6 14 -8 0 by 0 -6, 4 9 -4 1 2 9 6 13 by 0 6
q 0 0, c 4 1; 16; 4 8 -1 4 6 11 2 8 by -1 3, 4 5 5 9 10 14 -5 0 by -2 -2, -1 5 -1 6 -2 5 -7 6 by 4 1, 1 3 4 8 7 11 -7 -1 by 5 1
w 0 0, r 2 2; 21; -2 0 -1 7 -3 7 -8 0 by 4 0, 1 4 -1 5 1 7 -3 5 by 0 3, 1 6 5 8 8 14 -7 -2 by 1 1, 5 7 0 4 5 9 1 7 by 0 5
a 0 0, o 4 -3; 20; 4 10 -2 2 2 12 2 12 by -4 4, 4 10 -4 -3 0 7 7 14 by -5 7, 3 9 3 6 8 15 -3 5 by -3 1
x 0 0, i 4 0, a 6 -4; 23; 10 11 -3 3 8 14 7 14 by -8 4, -1 2 -2 3 -2 4 -3 2 by 2 4, 5 11 -5 -2 1 7 7 16 by -6 8, 2 9 -1 0 1 8 3 10 by 0 6, 2 7 1 6 7 9 -4 6 by 4 -1
g 0 0, q 2 -3; 20; 0 7 5 7 7 14 -7 0 by 1 -3, 5 9 -1 5 4 14 4 6 by 0 -2, 5 9 2 7 7 16 1 3 by -3 0, -2 4 0 5 -2 6 -7 4 by 2 -3
e 0 0, b 2 3; 19; -1 8 -1 6 0 14 -7 4 by 0 3
d 0 0, a 4 -4, d 8 -4; 26; 8 13 -6 4 2 15 4 16 by -8 4, -1 5 -5 1 -6 4 1 7 by 0 2
b 0 0, z 3 -3; 22; -2 6 3 7 1 11 -8 2 by 0 -3, 1 8 -4 1 -3 4 2 12 by 0 6
g 0 0, c 2 -2; 16; 2 7 0 4 6 7 -2 7 by -1 -3, 2 8 -3 3 -1 5 -1 11 by -2 2, -2 6 5 7 3 12 -9 0 by 2 -2
r 0 0, r 3 -3; 20; 3 9 -4 4 -1 10 0 11 by -3 3, 1 2 2 7 3 9 -6 -1 by 2 -3
r 0 0, v 3 3, r 7 0; 27; 6 11 -2 10 7 21 1 13 by -7 0, 0 5 3 9 7 11 -9 1 by 0 -2, -1 3 -1 3 -2 6 -3 3 by 7 0
q 0 0, w 4 2, q 8 0; 26; 8 12 6 11 14 22 -2 2 by -4 -3, 1 5 7 10 10 15 -9 -3 by 0 -2, 6 7 4 11 10 18 -5 3 by 5 -6, -1 5 -2 6 -3 11 -6 7 by 8 0
f 0 0, b 2 -3; 18; -2 7 -4 2 -6 6 0 8 by 0 3, -2 5 1 7 0 12 -9 -1 by 2 -3
f 0 0, c 4 -2, o 8 -2; 24; -1 3 -4 1 -3 3 -1 6 by 0 3, -1 3 2 9 3 9 -10 1 by 4 -3, 8 13 2 7 11 18 1 11 by -4 0, 4 8 -4 3 0 10 2 12 by 4 0
d 0 0, d 3 2; 16; 3 9 1 9 5 16 -6 8 by -3 -2, -1 3 -1 4 0 4 -4 4 by 3 2
p 0 0, p 2 2; 15; 2 7 2 9 4 12 -7 3 by -2 -2
q 0 0, t 2 4; 17; 1 3 3 5 4 8 -4 -2 by 1 1, -2 3 -1 4 -3 7 -1 4 by 3 4, 4 7 0 6 4 10 -2 6 by 0 3, -3 0 0 6 -3 6 -8 -2 by 4 5
l 0 0, g 4 3, o 8 1; 26; -1 1 6 8 5 7 -9 -5 by 7 0, 0 3 5 12 8 12 -12 -2 by 4 0, -1 1 3 5 2 6 -6 -2 by 12 -1, 4 8 1 12 6 20 -5 4 by 4 -2
s 0 0, r 3 -2; 20; 4 9 -3 1 1 10 3 11 by -3 5, 4 9 2 4 6 13 0 7 by -5 3, -1 3 -3 1 -4 4 0 6 by 0 3, -1 2 1 6 0 7 -7 -2 by 6 1
b 0 0, p 4 -2; 21; -1 4 -1 7 -2 6 -8 5 by 4 -2
o 0 0, o 2 4, j 4 0; 25; 7 10 -1 4 8 14 6 11 by -4 3, 5 8 -1 0 4 7 6 9 by -3 4, 4 10 3 6 10 16 -2 5 by -2 4, -2 5 -1 7 -2 7 -9 5 by 2 4
m 0 0, b 2 2; 22; -2 0 -1 9 -2 7 -11 1 by 4 0, 1 8 2 5 4 12 -4 6 by 0 3
p 0 0, b 2 2; 21; 6 7 -1 6 5 13 1 8 by -6 2, 0 2 1 4 3 6 -3 1 by -2 1, 1 8 5 9 6 17 -8 0 by -2 -5
d 0 0, d 4 0, b 8 3; 29; 4 10 0 8 4 13 -4 10 by -4 0, 7 13 4 11 14 23 -2 8 by 0 -3
