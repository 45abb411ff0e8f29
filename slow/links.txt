a 320086816 398189
b 3226525455 437576
c 3283522671 380633
d 3468351126 401252
e 2888299808 414689
f 596265710 390049
g 3598572177 404815
h 4143080949 390352
i 1497771997 392363
j 2196667138 374380
k 507637082 390520
l 731846820 361303
m 1836894217 388151
n 4026135930 397635
o 616078320 395228
p 1103954776 400541
q 3571441847 411359
r 2100420647 424533
s 603512180 397831
t 1908658983 359533
u 1039481516 380958
v 208657757 372097
w 3372590453 391678
x 3303844798 376796
y 1401966953 365390
z 1819609443 394244
