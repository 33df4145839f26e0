a
  line black 0 0  3 10  6 0
  line black 1 4  5 4
b
  line black 0 0  0 10  4 10  5 8  4 6  1 5.5  5 5  6 2.5  4 0  0 0
c
  curve black 6 9  3 10  0 5  3 0  6 1
d
  line black 0 0  0 10  4 9  6 5  4 1  0 0
e
  line black 6 10  0 10  0 0  6 0
  line black 0 5  4 5
f
  line black 6 10  0 10  0 0
  line black 0 5  4 5
g
  curve black 6 9  3 10  0 5  3 0  6 2
  line black 6 1  6 5  3 5
h
  sticks black 0 10 0 0  6 10 6 0  0 5 6 5
i
  sticks black 3 10 3 0  1 10 5 10  1 0 5 0
j
  curve black 5 10  5 3  3 0  0 2
k
  sticks black 0 10 0 0  6 10 0 4  2 6 6 0
l
  line black 0 10  0 0  6 0
m
  line black -0.5 0  0 10  3 4  6 10  6.5 0
n
  line black 0 0  0 10  6 0  6 10
o
  ring black 3 5 3.3 5
p
  line black 0 0  0 10  4 10  6 7.5  4 5  0 4.5
q
  ring black 3 5 3.3 5
  line black 3 3  7 -1
r
  line black 0 0  0 10  4 10  6 7.5  4 5  1 5  6 0
s
  curve black 6 9  3 10  0 8  3 5  6 2.5  3 0  0 1
t
  sticks black 3 10 3 0  0 10 6 10
u
  curve black 0 10  0 3  3 0  6 3  6 10
v
  line black 0 10  3 0  6 10
w
  line black -0.5 10  1 0  3 6  5 0  6.5 10
x
  sticks black 0 10 6 0  6 10 0 0
y
  sticks black 0 10 3 5  6 10 3 5  3 5 3 0
z
  line black 0 10  6 10  0 0  6 0
0
  ring black 3 5 2.7 5
1
  line black 1 8  3.5 10  3.5 0
2
  curve black 0 8  3 10  6 7.5  3 3.5  0 0
  line black 0 0  6 0
3
  curve black 0 9  3 10  5.5 8  2.5 5.5
  curve black 2.5 5.5  6 3  3 0  0 1
4
  line black 4.5 0  4.5 10  0 3  6.5 3
5
  line black 6 10  1 10  0.5 5.5
  curve black 0.5 5.5  4 6  6 3  3 0  0 1
6
  curve black 5 10  1 7  0 2.5  3 0  6 3  3 6  0.3 4
7
  line black 0 10  6 10  2 0
8
  ring black 3 7.7 2.4 2.3
  ring black 3 2.7 3 2.7
9
  ring black 3 7 3 3
  curve black 6 7  5 3  2 0
:
  ring black 3 7 0.5 0.5
  ring black 3 1.5 0.5 0.5
