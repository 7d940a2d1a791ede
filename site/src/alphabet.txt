a 7,9 4,10 1,7 0,2.5 2,0 5,2 7.3,9.5 | 7.3,9.5 7,3 7.6,0.4 9,0.8
b 0.6,18 0.2,9 0,0.5 | 0.2,5 3,9.3 6,9.5 7.2,6 5.5,1.5 2.5,0 0,1
c 6.3,8.6 4,10 1,7.6 0,3.3 2,0.2 4.6,0.3 6.8,1.8
d 7,8.6 4,10 1,7 0,2.5 2,0 5,2 7.2,7.5 | 7.8,18 7.1,7 7.5,0.8 9,0.6
e 0.4,4.4 4.4,5.4 6.4,8 4.4,10 1.2,7.8 0,3.6 2,0.3 4.8,0.3 7,2
f 7.4,16.6 5.4,18 3.2,15.5 2.6,7 2,-3 | 0,9.2 6.4,10
g 7,9 4,10 1,7.4 0,3 2,0.6 5,2.4 7.3,9.5 | 7.3,9.5 7,0 5.8,-5.6 2.6,-7.2 0,-5
h 0.6,18 0.3,9 0,0 | 0.2,4 3,9 5.8,9.8 6.8,6.5 6.8,2 7.8,0
i 0.6,10 0.2,3 0.6,0.4 2,0.6 | 0.7,14.6 1.1,14
j 3,10 2.8,0 2,-5.6 0,-7 -2,-5.6 | 3,14.6 3.4,14
k 0.6,18 0.3,9 0,0 | 6.2,10.4 3,6.6 0.4,4.8 | 1.8,5.6 4.4,2 7,0
l 0.8,18 0.2,8 0.4,1.4 1.4,0 2.8,0.8
m 0.2,10 0,0 | 0.2,5 2.4,9.2 4.6,9.6 5.4,6 5.2,0 | 5.4,5 7.6,9.2 10,9.6 10.7,6 10.7,2 11.6,0
n 0.2,10 0,0 | 0.2,4.4 3,9 5.8,9.8 6.8,6.5 6.8,2 7.8,0
o 4.4,10 1.2,8 0,3.8 1.8,0.3 5,0.6 7.2,4.6 6.4,8.8 3.2,9.8
p 0.4,10 0.2,1 0,-7 | 0.3,5.4 3,9.3 6,9.5 7.2,6 5.5,1.6 2.6,0.2 0.4,1.2
q 7,9 4,10 1,7 0,2.5 2,0 5,2 7.3,9.5 | 7.3,9.5 6.6,-7 | 6.6,-7 9,-4.6
r 0.2,10 0.2,0 | 0.3,4.8 2.2,8.8 4.2,10 5.8,9.2
s 5.8,9 3.4,10 0.8,8.2 1.8,5.8 5,4 5.6,1.6 3,0 0,1.2
t 2.8,15.4 2.2,7 2.4,1.4 4,0 6,1.4 | 0,9.6 6.2,10.2
u 0.4,10 0,4 1.2,0.4 4,1 6.8,6 | 7,10 6.8,3 7.3,0.4 8.6,0.7
v 0,10 1.6,5 3.2,0 | 3.2,0 5.6,5.4 6.8,10
w 0,10 0.8,4 2.4,0 | 2.4,0 5.4,8 | 5.4,8 8,0 | 8,0 10.2,5 10.8,10
x 0.2,10 3.4,5 6.8,0 | 6.6,10 0,0
y 0.4,10 0.2,4.4 1.4,0.9 4,1.4 6.8,6 | 7.1,10 6.8,0 5.6,-5.6 2.6,-7.2 0,-5
z 0.4,9.8 6.4,10 | 6.4,10 0,0 | 0,0 3.6,0.4 7,0
A 0,0 3,9 6,17 | 6,17 8.6,8 10.6,0 | 1.6,5.8 9.6,6.6
B 0.8,17 0.4,0 | 0,16.2 5,17 8,14.2 6.4,10.6 2.4,9.2 | 2.4,9.2 7.4,8.4 9.2,4.6 6.2,0.7 0,0.2
C 10,14.8 7,17 2.4,14.4 0,7.6 2,1.4 6.2,0 10.4,2.8
D 1,17 0.6,0 | 0,16.8 5.6,16.2 10,11.6 9.8,5 5.6,0.9 0,0.2
E 0.6,16.8 0,0 | 0.6,16.6 8.8,17.2 | 0.4,8.8 7,9.3 | 0,0 8.8,0.5
F 0.7,16.8 0,0 | 0.2,16.6 9,17.3 | 0.4,8.8 6.8,9.4
G 10,14.8 7,17 2.4,14.4 0,7.6 2,1.2 6.2,0.2 9.6,3 10.4,7.4 | 5.6,7.2 11.4,7.6
H 0.6,17 0,0 | 9.8,17.2 9.4,0 | 0,8.4 9.8,9.2
I 3,17 2.6,0 | 0.2,16.8 5.8,17.2 | 0,0 5.6,0.3
J 7.4,17 7.2,6 5.8,0.8 2.4,0 0,3.2 | 3.2,16.8 10.4,17.2
K 0.6,17 0,0 | 9,17 4.6,11 0.4,7.4 | 2.6,9.2 6,4 9.8,0
L 0.8,17 0,0 | 0,0 4,0.5 8.4,0.2
M 0,0 1.6,17 | 1.6,17 6.6,4.6 | 6.6,4.6 12,17 | 12,17 13,0
N 0,0 0.6,17 | 0.6,17 9.6,0 | 9.6,0 10.2,17.4
O 6.6,17 2,14.4 0,7.6 2,1.2 6,0 10.2,3.6 11.4,10.4 9,16 4.8,16.6
P 0.8,17 0.3,0 | 0,16.2 5.2,17 8.8,14 7.2,9.4 1,7.4
Q 6.6,17 2,14.4 0,7.6 2,1.2 6,0 10.2,3.6 11.4,10.4 9,16 4.8,16.6 | 6.4,4.4 12,-1.8
R 0.8,17 0.3,0 | 0,16.2 5.2,17 8.6,14.2 6.8,10 1.4,8.2 | 3,8.4 6.2,4 9.6,0
S 9,15.2 5.6,17 1.4,15 1.6,10.8 7,7.6 9,3.6 5.4,0.1 2,0.4 0,2.4
T 5.8,17 5.2,0 | 0,16.5 6,17 11.6,17.4
U 0.4,17 0,7 1.4,1.2 5,0 8.6,2.4 9.8,8 10,17
V 0,17 4.8,0 | 4.8,0 8,9 10.2,17.2
W 0,17 3.2,0 | 3.2,0 7.4,12.6 | 7.4,12.6 11,0 | 11,0 15,17.2
X 0.4,17 9.6,0 | 9.6,17 0,0
Y 0,17 4.8,8.4 | 10,17.2 4.8,8.4 | 4.8,8.4 4.4,0
Z 0.6,16.8 9.6,17 | 9.6,17 0,0 | 0,0 10,0.3
0 4.6,15 1.2,12.4 0,6.4 1.6,0.8 4.8,0.3 7.6,4.6 7.8,11.4 5.8,14.8 3.8,14.8
1 0,11.6 3.6,15 | 3.6,15 3.2,0
2 0.6,12 3.6,15 7,13.8 7,9.6 3.4,4.4 0,0 | 0,0 8.2,0.4
3 0.6,13.2 4,15 7,13 6,9.6 3,8.2 | 3,8.2 6.8,7 7.6,3.2 4,0 0,1.6
4 4.2,15 0,4.6 | 0,4.6 8.8,5 | 6.6,11 6.2,0
5 7.6,15 1.4,14.8 | 1.4,14.8 0.8,8.4 | 0.8,8.4 4.6,9.4 7.6,6.4 6.8,1.8 3.2,0 0,1.6
6 6.4,15 2.6,12.4 0,5.8 1.4,0.8 5,0.3 7.6,4 5.8,7.8 2.6,7.6 0.3,4.8
7 0,14.7 8,15 | 8,15 4.8,7.6 2.6,0
8 6.8,13.6 4,15 1,12.8 2.2,9.2 6.4,6 7.4,2.6 4,0 0.4,2.2 1.6,6 6,10 6.8,13.6
9 7.2,13.2 4.2,15 0.8,12.8 0.4,8.8 3.4,7.4 7.2,11 | 7.4,14 6.8,6 5.6,0
. 0.4,0.2 0.9,0.8 1.1,0.1 0.4,0.2
, 1.2,1 1.1,-1 0,-3.2
: 0.6,8.2 1.1,8.8 1.2,8.1 | 0.4,0.6 0.9,1.2 1,0.5
' 1.2,17.6 1,15.2 0,13
- 0,5.8 5.6,6.3
? 0,14.4 3.2,17 6.8,15.2 6,11.2 3.4,8.4 3,5 | 2.6,0.2 3.1,0.8 3.3,0.1
