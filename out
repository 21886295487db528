Impossible: no real data has these correlations.

Standardize these variables, multiply each by its weight, and add them up:
  1  x1
  1  x2
  1  x3
  1  x4
  1  x5
  1  x6
  1  x7
  1  x8
  1  x9
  1  x10
  1  x11
  1  x12
  1  x13
  1  x14
  1  x15
  1  x16
  1  x17
  1  x18
  1  x19
  1  x20
  1  x21
  1  x22
  1  x23
  1  x24
  1  x25
  1  x26
  1  x27
  1  x28
  1  x29
  1  x30
  1  x31
  1  x32
  1  x33
  1  x34
  1  x35
  1  x36
  1  x37
  1  x38
  1  x39
  1  x40
  1  x41
  1  x42
  1  x43
  1  x44
  1  x45
  1  x46
  1  x47
  1  x48
  1  x49
  1  x50
  1  x51
  1  x52
  1  x53
  1  x54
  1  x55
  1  x56
  1  x57
  1  x58
  1  x59
  1  x60
  1  x61
  1  x62
  1  x63
  1  x64
  1  x65
  1  x66
  1  x67
  1  x68
  1  x69
  1  x70
  1  x71
  1  x72
  1  x73
  1  x74
  1  x75
  1  x76
  1  x77
  1  x78
  1  x79
  1  x80
  1  x81
  1  x82
  1  x83
  1  x84
  1  x85
  1  x86
  1  x87
  1  x88
  1  x89
  1  x90
  1  x91
  1  x92
  1  x93
  1  x94
  1  x95
  1  x96
  1  x97
  1  x98
  1  x99
  1  x100
The sum's variance would be exactly -0.5192, which is below zero.

Doubting any one of these would do, if its correlations shrink by:
  28.93%  x12
  29.02%  x81
  29.26%  x77
  29.28%  x7
  29.67%  x84
  29.94%  x64
  30.15%  x98
  30.44%  x27
  30.49%  x14
  30.58%  x35
  30.61%  x99
  30.66%  x87
  30.74%  x39
  30.87%  x31
  30.88%  x24
  30.89%  x33
  30.95%  x23
  31.05%  x71
  31.16%  x28
  31.22%  x91
  31.23%  x47
  31.28%  x3
  31.28%  x60
  31.31%  x74
  31.31%  x97
  31.32%  x44
  31.32%  x85
  31.33%  x15
  31.35%  x83
  31.35%  x94
  31.36%  x41
  31.47%  x1
  31.48%  x54
  31.53%  x51
  31.63%  x43
  31.66%  x11
  31.70%  x32
  31.70%  x70
  31.71%  x36
  31.72%  x86
  31.75%  x90
  31.76%  x34
  31.76%  x96
  31.82%  x52
  31.82%  x69
  31.82%  x88
  31.87%  x25
  31.90%  x93
  31.93%  x48
  32.00%  x4
  32.04%  x57
  32.05%  x21
  32.05%  x55
  32.10%  x18
  32.19%  x29
  32.20%  x53
  32.20%  x67
  32.27%  x40
  32.28%  x19
  32.28%  x79
  32.29%  x50
  32.35%  x82
  32.38%  x9
  32.38%  x89
  32.39%  x72
  32.41%  x80
  32.42%  x42
  32.48%  x10
  32.53%  x76
  32.58%  x92
  32.61%  x6
  32.63%  x100
  32.71%  x17
  32.73%  x75
  32.76%  x61
  32.76%  x68
  32.79%  x65
  32.81%  x38
  32.90%  x73
  32.91%  x56
  32.99%  x62
  33.03%  x63
  33.16%  x2
  33.29%  x13
  33.30%  x8
  33.32%  x59
  33.34%  x30
  33.39%  x95
  33.40%  x66
  33.45%  x26
  33.48%  x46
  33.55%  x20
  33.56%  x49
  33.78%  x58
  34.11%  x45
  34.18%  x16
  34.36%  x5
  34.39%  x22
  34.57%  x37
  35.04%  x78
