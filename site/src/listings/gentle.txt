f 0 0, r 3 -3; 20; -2 5 -4 3 -5 4 -5 9 by 0 3
p 0 0, r 3 -3; 20; 5 9 -4 2 2 7 3 12 by -3 3, -2 4 -4 3 -6 4 -5 8 by 0 3
e 0 0, t 2 3; 14; 2 7 -1 4 1 10 2 6 by 2 3, -2 4 -1 7 -2 10 -8 1 by 0 3
u 0 0, g 4 -2; 16; 3 7 -3 3 0 10 2 6 by -4 1, -1 5 1 7 1 11 -7 1 by 4 -2, 4 8 -3 -1 1 6 7 11 by 1 3
y 0 0, m 4 -1; 13; 7 9 3 8 10 17 -1 6 by -8 -3, 1 5 -2 3 -1 6 -1 4 by -2 4, 3 9 -2 2 1 11 5 11 by -4 3
w 0 0, a 4 4; 18; 6 10 6 11 16 21 -5 4 by -4 0, -2 5 -1 8 -2 12 -8 4 by 4 0
h 0 0, d 4 4; 18; 5 10 5 8 13 18 -3 5 by -4 -6, 2 6 2 9 4 12 -7 4 by -4 -2, 3 8 9 11 14 19 -8 -3 by -2 -8
e 0 0, x 4 0; 17; -1 5 -1 5 -2 9 -6 1 by 0 3, 4 7 -2 3 2 8 2 9 by 2 4, 3 7 3 8 10 15 -4 4 by 2 -4
z 0 0, b 4 -3; 21; 0 6 4 7 6 13 -7 2 by 0 -6, 4 10 -1 3 3 13 1 11 by 0 -3
i 0 0, l 4 0; 14; -1 3 -2 2 -1 5 -3 4 by 0 6, 4 9 -1 8 4 17 -3 6 by -2 0
o 0 0, q 4 -3; 19; -1 4 -1 6 -2 5 -7 5 by 4 -3, 2 4 2 7 6 11 -3 2 by 4 -4, 5 9 -3 2 3 10 4 10 by 1 1
v 0 0, u 4 3; 16; 4 6 3 10 7 14 -6 3 by -4 -4, 7 10 2 9 9 18 -1 7 by -4 -3
d 0 0, f 4 -1; 16; 2 5 4 8 7 13 -6 0 by 1 -1, 4 7 1 6 6 13 1 4 by 2 -3, -1 2 -1 7 -2 6 -8 3 by 4 -1
c 0 0, s 3 -2; 16; 2 9 3 5 5 12 -3 6 by -3 2, 2 9 0 2 4 11 0 9 by 0 -3, -1 3 -1 3 -2 2 -4 4 by 3 -2
n 0 0, t 2 -2; 14; 4 8 -1 6 3 13 -2 8 by -4 1, -2 0 -2 3 -4 2 -5 2 by 4 4, 0 8 -3 -2 -3 6 3 11 by -2 0
l 0 0, i 2 2; 14; -2 4 6 9 4 10 -10 -2 by 2 -4, -2 4 1 5 0 7 -6 1 by 4 1, 4 8 5 9 12 17 -4 2 by -2 0
p 0 0, z 4 2; 17; 5 9 3 7 8 16 2 6 by -4 -1, -1 3 -1 6 -2 8 -7 3 by 0 3, 4 9 -1 2 3 11 2 10 by 0 6
w 0 0, x 4 0; 16; -1 3 -2 8 -3 11 -8 3 by 4 0, 2 6 -2 2 0 8 4 7 by 2 4, 4 7 4 8 9 15 -4 2 by 2 -4
n 0 0, m 3 -2; 20; 6 9 -3 5 6 14 1 12 by -7 2, 4 5 -3 2 1 7 2 8 by -1 5, 3 3 -3 5 0 8 -2 6 by 1 2
l 0 0, b 3 3; 18; 3 8 2 7 5 15 -4 4 by 0 3, -2 2 -1 7 -3 8 -6 2 by 3 3
o 0 0, s 4 4; 18; 2 10 8 11 13 21 -9 2 by -4 -4, 2 7 1 8 6 12 -6 5 by -4 -1, -2 5 -1 2 -2 5 -3 6 by 4 4
g 0 0, o 4 -1; 18; 0 3 1 5 1 8 -5 0 by 0 -3, 4 9 -2 7 3 16 -3 9 by -4 1
t 0 0, j 2 2; 13; 1 6 -1 2 0 8 2 6 by -2 0, 1 7 7 9 10 16 -8 -2 by 1 -6, -2 4 1 8 0 9 -10 0 by 4 0
r 0 0, e 4 3; 22; 3 8 4 10 9 13 -7 4 by -4 -3, 4 9 5 10 14 16 -6 4 by 1 -6, -1 3 -1 3 -2 6 -4 4 by 4 3
z 0 0, h 4 1; 19; 1 3 1 6 2 7 -5 0 by 2 -2, 3 9 2 8 5 17 1 7 by -4 -3, -1 0 1 8 0 8 -9 -2 by 4 1, 1 5 4 9 8 14 -8 0 by 4 -3
l 0 0, e 4 2; 14; 4 9 2 9 6 18 -5 2 by -4 -2, 5 9 0 4 6 13 3 9 by -1 3
f 0 0, x 4 0; 13; -1 5 -2 4 -3 3 -5 7 by 0 3, 2 7 -2 2 4 9 0 9 by 2 4, 2 6 3 8 5 12 -6 2 by 2 -4
z 0 0, t 2 3; 16; -2 3 -1 3 -3 4 -5 4 by 2 3, -2 3 4 10 7 8 -12 -1 by 4 -3, -2 1 4 8 2 6 -10 -4 by 4 1, 4 8 -1 7 4 12 -2 9 by 0 3
v 0 0, y 2 -4; 12; -3 1 0 5 -2 3 -7 -1 by 2 -5, -2 6 2 7 4 11 -9 4 by 2 -6
j 0 0, u 4 3; 14; -1 3 -1 2 -1 4 -3 4 by 0 6, 3 10 7 10 10 20 -7 2 by -4 -3, 4 6 -1 6 3 12 -1 7 by 4 3
i 0 0, j 4 2; 15; 3 8 7 9 12 17 -6 -1 by -3 -8, 5 9 1 8 6 17 0 7 by -6 -2, 1 4 6 9 7 10 -8 -2 by -2 0
w 0 0, k 2 -2; 18; 4 6 -2 4 2 10 2 6 by -2 2, -2 5 1 7 -1 12 -9 -2 by 2 -4, -2 6 -2 7 -4 13 -1 1 by 2 -1
d 0 0, n 4 1; 18; 4 9 4 9 8 18 -5 0 by 0 -3, 2 5 -1 4 1 9 1 6 by 3 3, -1 1 -1 7 -2 6 -8 0 by 8 1
m 0 0, y 4 2; 14; -1 5 -1 3 -2 4 -2 6 by 4 4, -1 1 2 5 1 6 -6 -3 by 8 -1, 2 7 -1 3 5 9 -1 8 by 2 5
g 0 0, i 2 -3; 16; 1 3 -1 7 0 10 -6 4 by 1 -3, 4 9 2 6 6 14 -2 7 by 0 -6, -2 0 -1 7 -1 7 -9 1 by 4 -2
r 0 0, k 3 3; 21; -2 4 -1 5 -3 3 -7 5 by 0 3, 3 8 0 4 5 9 1 7 by -1 6, 2 5 2 5 4 10 -1 0 by 0 5, -2 3 3 7 4 10 -9 -2 by 4 2
f 0 0, p 3 -3; 15; -2 6 0 7 2 9 -8 6 by 0 -3
o 0 0, c 4 0; 12; 3 9 -2 7 3 15 -2 11 by -4 0
a 0 0, w 4 -4; 18; -2 0 0 7 -2 7 -7 -2 by 4 0, 4 9 -5 6 0 12 0 12 by -4 0
b 0 0, u 3 -2; 20; -1 4 2 7 1 11 -6 2 by 0 -3, 3 8 -3 4 2 12 4 10 by -4 0
c 0 0, q 2 -3; 18; 2 8 4 7 8 15 -5 2 by 1 -3, -2 3 0 7 -2 7 -9 3 by 2 -3, 4 6 0 2 4 8 2 4 by 1 1
y 0 0, q 2 3; 15; 1 9 4 10 7 19 -5 1 by -2 -5, 4 9 0 3 6 11 1 8 by -1 0, -2 2 1 5 2 6 -7 1 by 4 5
h 0 0, a 4 -2; 17; 4 9 -1 7 3 16 -3 5 by -4 0, 6 9 0 3 6 12 6 9 by 0 2
d 0 0, l 3 4; 15; 3 9 1 6 7 14 -3 7 by -1 1, -2 2 1 7 -1 9 -9 1 by 3 4, -2 4 -1 0 -3 4 -2 4 by 5 10
s 0 0, b 4 -1; 20; -1 3 -2 2 -3 1 -3 5 by 3 5, 0 9 -2 4 2 10 -4 9 by 0 3
m 0 0, p 4 0; 16; -1 0 -2 8 -3 8 -9 2 by 4 0, 4 9 -2 3 3 8 2 10 by 0 3
b 0 0, v 3 -4; 19; -2 4 -3 4 -4 7 -5 3 by 0 3, 5 10 -5 1 2 10 6 15 by -4 0
a 0 0, a 4 2; 18; 4 9 3 9 10 18 -4 5 by -4 -2, -1 5 -1 7 -1 9 -8 5 by 4 2
o 0 0, g 2 3; 19; -2 5 0 6 -2 10 -8 1 by 2 3, 1 5 -1 1 0 4 2 6 by 2 6
e 0 0, p 4 0; 19; 0 3 4 8 4 11 -6 -1 by 1 -6, 4 7 -2 8 2 14 -3 8 by -4 0
