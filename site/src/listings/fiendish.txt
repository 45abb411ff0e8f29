e 0 0, a 2 2, i 4 0; 27; -1 4 6 9 6 11 -9 -2 by 2 0, -1 0 3 6 2 5 -7 -4 by 2 3, 1 8 4 5 6 12 -4 4 by 0 2, 4 9 -1 2 4 11 2 10 by 0 6, -1 3 -1 0 -2 2 -1 4 by 6 0, -1 3 1 4 0 5 -3 2 by 6 3
q 0 0, g 2 3; 20; -2 1 4 9 2 9 -10 -5 by 2 -1, -1 5 -1 4 -2 5 -4 6 by 2 3, 3 7 1 5 6 11 -2 5 by 2 4, 1 5 6 10 10 15 -9 -2 by 1 -3
m 0 0, r 2 -2; 21; 4 5 -1 1 4 5 3 6 by 0 1, -2 4 -3 1 -5 3 1 7 by 0 3, 5 8 -3 1 2 9 7 11 by -2 3, -2 4 -2 4 -4 8 -6 0 by 4 2
a 0 0, d 2 -2; 18; 0 3 -3 0 -3 3 0 6 by -2 6, 2 7 2 7 8 13 -4 4 by -4 -2, 4 8 -3 3 1 11 5 11 by -2 2, -2 4 2 6 1 6 -8 2 by 2 0
o 0 0, a 2 -3; 20; -2 6 6 7 4 13 -9 -1 by 0 -6, 4 9 -3 1 2 10 6 11 by -2 2, -2 6 -2 5 -4 11 -7 1 by 2 -2, 4 9 -1 6 3 15 3 5 by -2 0
f 0 0, u 2 3, o 4 -1; 26; -1 3 -2 2 -3 4 0 4 by 0 3, -1 1 3 5 2 6 -4 -2 by 2 0, -2 1 -1 2 -3 3 -4 -1 by 2 3, 3 10 0 5 5 15 -1 9 by -2 4, -2 1 4 10 2 11 -9 -5 by 6 -2
c 0 0, r 2 3, z 4 1; 28; 5 10 4 7 11 17 -1 5 by -2 0, 1 4 1 6 3 9 -4 1 by 0 3, 5 6 2 4 7 10 1 4 by -1 4, -1 2 4 7 3 9 -8 -5 by 5 3, -1 1 -1 3 -2 2 -4 2 by 4 5, 2 10 -1 1 1 10 2 11 by 0 6
b 0 0, t 2 -2; 17; -2 6 -3 -2 -4 4 0 8 by 2 0, -2 6 -1 3 -2 6 -5 6 by 0 3
t 0 0, a 2 -3, q 4 -1; 25; 8 10 -2 4 8 14 4 12 by -6 3, 6 10 -4 0 5 7 7 14 by -1 6, 5 7 1 4 7 11 1 6 by -2 1, -1 4 -1 3 -2 6 -4 5 by 2 1, -1 7 -4 -2 -5 4 3 11 by 3 7
e 0 0, a 2 -3, n 4 0; 32; -1 3 4 7 6 10 -8 -1 by 0 -3, 4 8 4 6 8 13 -2 4 by -2 -3, -1 4 -4 0 -5 4 3 4 by 1 1, 3 4 1 3 4 7 0 3 by 2 0, -1 1 -1 6 -2 5 -7 0 by 8 0, 4 8 -4 0 0 8 5 12 by 2 6
q 0 0, q 2 2; 19; 3 8 4 9 10 17 -6 4 by -2 -2, -2 5 -1 6 -3 9 -8 2 by 2 2, 2 8 -1 3 1 11 3 9 by -1 4
x 0 0, r 2 -3, f 4 0; 25; 5 10 -1 2 5 12 5 9 by -4 5, 2 5 1 2 4 6 0 4 by -2 4, 2 7 4 7 6 12 -4 3 by -2 -4, 4 6 2 3 7 8 1 4 by 3 -3, -1 5 -4 3 -5 2 -4 8 by 2 3, 3 7 -4 0 3 4 3 11 by 3 3
o 0 0, g 4 0, p 8 1; 24; 9 13 2 8 11 21 5 10 by -8 2, 4 8 -3 7 1 11 -3 10 by -4 0, 9 13 -3 1 7 13 8 16 by -3 2, 8 12 4 11 12 21 -2 4 by 0 -3
l 0 0, p 2 2, a 4 0; 27; -1 1 -1 7 -2 6 -8 2 by 2 2, -1 7 6 9 7 16 -10 -2 by 1 -4, 4 9 4 9 9 17 -1 1 by -1 0, 5 9 2 7 8 16 2 6 by -4 1, 3 4 -1 4 2 8 -1 4 by 4 2
y 0 0, p 3 2, d 6 4; 26; 2 4 4 7 6 11 -5 -2 by -3 -5, 7 11 9 11 18 22 -4 0 by -6 -6, 8 11 1 10 10 21 1 10 by -8 -2, 6 7 2 8 9 15 -1 5 by -3 -2, 1 7 7 11 12 17 -10 -2 by -2 -8
q 0 0, a 3 2; 22; 2 4 -1 4 3 8 0 5 by -1 4, -1 1 -1 4 -2 5 -3 0 by 7 5, 0 3 -1 0 -1 2 1 4 by 2 6, -1 2 3 9 2 11 -8 -4 by 3 0, 4 9 6 9 10 17 -5 3 by -1 0
w 0 0, b 3 3; 22; -2 0 -1 9 -3 9 -9 1 by 4 0, 1 5 0 2 3 7 -1 5 by 4 -1, 2 9 6 10 9 16 -8 3 by 0 -3
b 0 0, e 2 -2; 22; -2 7 -3 3 -4 10 -5 4 by 0 3, 2 7 -3 1 -1 8 5 7 by 1 6
r 0 0, p 3 3; 19; -2 0 -1 6 -3 5 -7 1 by 0 3, 1 6 6 10 8 15 -7 0 by 0 -3, 1 4 -1 3 0 6 -2 5 by 3 3
r 0 0, p 2 2, j 4 4; 28; -2 2 -1 5 -3 3 -7 3 by 0 3, -2 1 3 6 4 7 -8 -2 by 0 5, 7 10 3 9 12 19 1 7 by -6 1, 3 10 -1 3 2 11 2 11 by -2 3, 2 9 7 11 11 19 -8 0 by -2 -5
x 0 0, q 2 -3, d 4 0; 28; 1 4 4 7 5 11 -6 0 by -2 -4, 1 8 -4 3 4 4 -2 12 by -2 4, 5 10 3 7 8 17 -1 7 by -2 -3, 2 7 -4 -2 -2 3 6 11 by 1 3, 1 4 -3 2 -2 3 -1 5 by 2 3, 4 10 -1 2 5 12 2 8 by -2 1
q 0 0, q 2 -2, j 4 2; 29; 5 9 7 9 14 18 -4 0 by -3 -10, -1 6 7 9 6 13 -8 -1 by 1 -9, 8 10 4 9 14 19 1 6 by -2 -7, -2 4 0 6 -1 10 -6 4 by 2 -2
q 0 0, o 4 1, o 6 -1; 29; -1 2 -3 2 -4 1 -3 4 by 3 4, 3 7 -3 2 1 5 1 10 by -1 4, 4 8 1 8 6 16 -4 7 by 2 -2
q 0 0, q 4 3, p 8 4; 29; 1 4 -2 1 -1 2 0 6 by 4 9, -1 0 -2 3 -3 2 -4 2 by 4 6, -1 4 0 9 3 11 -10 4 by 4 3, 12 13 4 8 16 21 4 9 by -4 4, 7 11 3 8 11 19 2 8 by 0 3
r 0 0, s 4 1, r 8 -1; 32; 4 4 -4 4 0 8 0 8 by -4 2, 6 10 6 10 12 20 -2 1 by -5 -7, -1 2 3 5 2 5 -6 -1 by 1 -3, 8 13 -4 6 4 17 3 15 by -8 1, 0 5 4 10 6 14 -8 -1 by 7 -2
q 0 0, q 2 2, u 4 4; 30; 5 9 9 11 16 20 -6 -2 by -3 -8, 2 6 8 11 13 15 -9 -3 by 1 -7, 7 10 6 11 15 21 -1 3 by -2 -4, -2 4 -1 7 -3 10 -7 5 by 2 2, 5 10 1 6 11 14 -1 9 by -4 -1
b 0 0, o 2 -2; 22; 3 6 3 4 7 10 -1 2 by -3 2, -2 4 -3 3 -5 6 -4 4 by 0 3, 5 8 -3 5 4 13 3 11 by -4 0
g 0 0, c 2 -2, b 4 2; 30; 2 6 -3 3 -1 5 -1 9 by -2 2, 6 10 4 8 10 18 2 3 by -7 0, 4 10 6 9 13 19 -5 1 by -4 -2, -1 5 4 4 3 9 -5 1 by -1 -1, 4 10 -1 3 6 13 1 9 by 0 3
e 0 0, o 2 2, i 4 0; 28; -1 1 3 8 2 7 -9 -2 by 2 0, -1 2 1 2 0 4 -3 0 by 6 2, 6 9 -1 5 6 14 3 9 by 0 4, 2 5 1 4 3 9 1 4 by 3 -2, -1 6 -1 0 -2 5 -1 7 by 3 6
x 0 0, r 2 -4, d 5 -2; 29; 6 11 -2 5 5 14 3 12 by -7 2, 4 5 0 7 5 12 -3 5 by -3 -2, 0 5 -5 -3 -5 1 3 10 by 0 3, -1 3 1 7 1 10 -7 2 by 3 -3, 1 4 -2 0 1 3 1 5 by 3 -1, 5 9 -5 -2 2 4 7 14 by -1 1
d 0 0, l 2 -2, b 4 0; 28; 0 3 -3 0 -3 3 1 6 by 1 4, -1 2 -1 7 -2 9 -8 0 by 2 -2, 4 9 -3 3 2 12 1 11 by 0 3
s 0 0, w 4 1, b 7 4; 31; -1 2 -1 2 -2 1 -3 3 by 3 5, 1 4 -1 1 2 3 0 5 by 0 6, -1 3 2 7 2 9 -6 1 by 0 3, 4 4 0 12 4 16 -8 4 by 4 0, 5 12 7 12 13 21 -6 4 by 0 -3
r 0 0, u 2 3, o 4 1; 32; 0 4 -1 1 -1 4 1 5 by -1 3, 5 6 -1 2 4 8 4 7 by -5 2, 7 10 -1 5 7 14 2 10 by -6 2, 4 6 1 5 5 11 -1 3 by -2 3, 2 9 6 7 8 16 -4 2 by -2 2, -1 0 -1 5 -2 5 -6 0 by 6 3
o 0 0, b 4 1, e 6 -1; 32; 6 10 -1 3 5 13 3 7 by -2 2, 5 11 -3 2 2 12 8 13 by -3 5, -1 3 5 9 4 12 -10 -2 by 7 -1, 4 11 5 9 9 18 -3 4 by 0 -3, 1 5 -2 3 0 6 -2 7 by 4 1
r 0 0, p 3 2, d 6 4; 32; -1 2 -1 4 -2 3 -5 1 by 0 3, 1 7 -1 1 0 6 2 8 by -2 3, 6 11 -1 3 7 10 3 12 by -4 2, 8 9 2 9 11 18 -1 7 by -5 1, 2 7 4 11 6 16 -7 3 by -3 -2
g 0 0, s 3 -2, b 5 1; 32; -1 2 4 8 5 7 -9 -3 by 6 -7, 0 4 6 8 8 12 -8 -3 by 3 -8, -1 4 -1 2 -2 6 -3 2 by 3 -2, 2 4 4 6 6 10 -2 0 by -1 -5, 2 9 -2 1 0 10 3 8 by 0 3, 5 10 4 8 9 18 -3 6 by 0 -3
a 0 0, q 2 -3, f 4 -1; 28; 5 10 -2 2 4 11 5 11 by -2 4, 3 9 1 7 4 16 2 2 by 1 0, 1 3 2 3 4 6 -2 1 by 3 0, -1 6 4 7 3 13 -8 1 by 4 -5, -1 1 0 3 -1 3 -4 -1 by 4 -1, -1 7 -4 1 -4 3 1 11 by 2 5
b 0 0, b 3 2; 24; -1 9 3 9 2 17 -8 5 by 0 -3
b 0 0, a 3 -2; 23; -1 6 3 7 5 12 -8 3 by 0 -3, -1 1 1 5 0 4 -6 -2 by 3 -1, 7 9 -3 5 5 14 3 11 by 0 2, -1 3 -3 2 -4 3 -1 4 by 3 2
k 0 0, d 2 -4, d 4 0; 28; -2 0 1 7 0 7 -9 -1 by 0 -4, 6 10 0 4 9 14 2 10 by -8 0, 4 6 0 2 6 8 2 6 by -2 0, 2 5 2 7 4 10 -5 0 by 2 -6, -1 6 -5 1 -4 3 0 11 by 2 4
b 0 0, f 2 2; 20; 1 2 5 9 6 11 -8 -4 by 1 0, -2 0 -1 7 -3 7 -9 -1 by 2 2, -1 8 -1 3 -2 7 0 9 by 0 3
r 0 0, b 3 2; 23; 3 5 2 4 5 9 -1 1 by -3 2, 6 9 0 4 9 13 2 9 by -7 0, 2 9 5 9 8 18 -7 4 by -3 -5, -1 2 3 7 4 7 -8 -2 by 2 2
b 0 0, t 2 3, o 4 0; 25; -1 5 -1 4 -2 6 -3 4 by 0 3, 4 9 -1 1 3 8 5 10 by -2 3, 4 9 5 10 12 17 -6 2 by -1 -3, 6 10 -1 6 9 16 3 11 by -4 4, 2 6 3 5 7 11 -3 2 by 0 -2
d 0 0, p 2 -4, b 4 -2; 32; 2 2 -5 4 -3 6 -2 7 by 2 2, 4 10 -2 2 2 9 2 12 by -2 -2, 4 8 3 7 7 13 -2 5 by -2 -5, -2 4 3 7 2 11 -9 -3 by 4 -5, -2 1 -5 0 -7 1 -2 5 by 6 1
q 0 0, r 3 -2, p 7 0; 31; 0 4 5 9 5 13 -8 -5 by 2 -1, 0 5 -3 2 -3 7 3 3 by -1 4, 2 6 0 6 2 11 -1 2 by -1 0, 7 12 -2 5 7 15 2 14 by -4 -2, -1 1 -1 4 -2 5 -5 0 by 7 2
s 0 0, d 2 3, d 4 0; 25; -1 2 -1 1 -2 1 -2 3 by 3 5, 1 3 -1 3 2 6 0 4 by 0 6, -1 3 2 5 1 8 -6 -1 by 0 3, 4 10 -1 6 3 14 -2 10 by -2 3
c 0 0, b 4 -3, b 7 -1; 34; 0 6 6 8 8 14 -8 0 by 2 -6, -1 4 -1 0 -2 3 0 5 by 3 -3, 5 6 1 5 6 11 0 5 by 1 -6, -1 4 1 5 0 9 -6 2 by 4 -4, 7 12 0 8 7 20 0 9 by 0 -3
b 0 0, b 4 1, o 7 3; 35; -1 1 0 6 -1 5 -7 -1 by 4 0, 6 12 8 11 16 23 -4 3 by -7 -6, -1 11 -2 5 -2 11 0 11 by 0 3, -1 4 5 10 6 12 -9 -3 by 4 1, 8 12 2 6 14 17 2 10 by -7 1
p 0 0, q 4 -4, b 6 -2; 35; 3 8 -5 0 -2 7 7 9 by -1 6, -1 3 -4 4 -4 3 -5 6 by 0 3, 5 11 -5 -3 0 8 10 16 by 0 5, 4 5 -1 6 3 10 -2 6 by 2 -1, 7 11 3 7 10 18 0 4 by -1 -6, 6 11 1 6 7 17 5 10 by 0 -3
b 0 0, r 2 -2, b 6 1; 38; -1 4 -3 1 -3 5 -2 6 by 0 3, -1 3 3 7 2 10 -4 -3 by 4 1, 7 11 3 9 14 18 -2 8 by -6 -4, 6 11 0 7 6 13 -1 11 by -4 -3, 4 5 1 5 6 10 0 4 by -1 -1
