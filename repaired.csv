,x1,x2,x3
x1,1.000000000000000000000000,-0.499950000000000000000000,-0.499950000000000000000000
x2,-0.499950000000000000000000,1.000000000000000000000000,-0.499950000000000000000000
x3,-0.499950000000000000000000,-0.499950000000000000000000,1.000000000000000000000000
