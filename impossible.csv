1
-0.5,1
-0.5,-0.500000000000000000000001,1
