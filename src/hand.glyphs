a 49 2a 08 05 14 35 49|4a 46 54
b 0e 08 04|07 2a 49 46 24 05
c 49 2a 08 05 24 45
d 49 2a 08 05 14 35 48|4e 47 54
e 07 37 49 2a 08 05 24 45
f 4d 3e 1d 18 13|09 3a
g 49 2a 08 06 15 36 49|4a 43 31 10 01
h 0e 04|07 2a 49 44
i 0a 06 14|0d 0d
j 2a 22 10 01|2d 2d
k 0e 04|4a 07|18 44
l 0e 06 14
m 0a 04|08 2a 39 34|38 5a 69 64
n 0a 04|07 2a 49 44
o 2a 08 05 24 46 49 2a
p 0a 00|08 2a 49 46 24 05
q 49 2a 08 05 14 35 48|4a 40|40 52
r 0a 04|07 2a 3a
s 49 2a 09 17 37 45 24 05
t 1d 16 24 35|0a 3a
u 0a 06 14 35 47|4a 46 54
v 0a 24|24 4a
w 0a 14|14 39|39 54|54 6a
x 0a 44|4a 04
y 0a 07 15 36 48|4a 43 31 10 01
z 0a 4a|4a 04|04 44
A 04 3e|3e 64|17 58
B 0e 04|0e 3e 5c 3a 19|19 49 57 45 04
C 5d 3e 1c 08 15 34 55
D 0e 04|0e 4d 69 45 04
E 5e 0e|0e 04|04 54|09 49
F 5e 0e|0e 04|09 49
G 5d 3e 1c 08 15 34 55 68|38 68
H 0e 04|5e 54|09 59
I 1e 14|0e 2e|04 24
J 4e 47 34 14 06|2e 5e
K 0e 04|5e 08|19 54
L 0e 04|04 54
M 04 1e|1e 47|47 7e|7e 84
N 04 0e|0e 54|54 5e
O 3e 1c 08 15 34 55 69 5d 3e
P 0e 04|0e 3e 5c 49 08
Q 3e 1c 08 15 34 55 69 5d 3e|37 63
R 0e 04|0e 3e 5c 3a 09|29 54
S 5d 3e 0c 2a 48 56 34 05
T 0e 6e|3e 34
U 0e 07 24 45 58 5e
V 0e 34|34 6e
W 0e 24|24 4b|4b 64|64 8e
X 0e 54|5e 04
Y 0e 39|6e 39|39 34
Z 0e 5e|5e 04|04 54
0 2d 0b 06 24 46 4b 2d
1 0b 2d|2d 24|04 44
2 0b 2d 4c 39 04|04 44
3 0c 2d 4c 3a 19|19 38 46 24 05
4 3d 07|07 57|4b 44
5 4d 1d|1d 09|09 39 47 34 05
6 4d 1b 07 14 35 47 29 07
7 0d 4d|4d 14
8 2d 0b 29 46 24 06 29 4b 2d
9 4b 2d 0b 19 3a 4b|4c 48 24
. 14 15 24 14
, 15 13 02
: 09 09|04 04
? 0c 2e 4c 29 27|24 24
' 1e 0b
( 2e 0b 06 23
) 0e 2b 26 03
- 08 48
> 0b 48|48 05
° 1e 0d 1b 3c 2e 1e
× 09 45|49 05
