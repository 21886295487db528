1
-163e-4 1
282e-4 -236e-4 1
-39e-4 -180e-4 207e-4 1
160e-4 183e-4 88e-4 -86e-4 1
-204e-4 199e-4 1e-300 99e-4 143e-4 1
-298e-4 156e-4 -28e-4 -66e-4 -196e-4 25e-4 1
-269e-4 -278e-4 -274e-4 254e-4 -291e-4 90e-4 -79e-4 1
132e-4 -271e-4 240e-4 -73e-4 148e-4 207e-4 266e-4 -62e-4 1
53e-4 -64e-4 -76e-4 170e-4 -4e-4 -278e-4 126e-4 269e-4 -198e-4 1
-110e-4 3e-4 -177e-4 40e-4 212e-4 132e-4 219e-4 -106e-4 10e-4 -10e-4 1
211e-4 217e-4 102e-4 -265e-4 191e-4 -52e-4 113e-4 124e-4 -123e-4 75e-4 261e-4 1
83e-4 -212e-4 149e-4 220e-4 -190e-4 -133e-4 233e-4 102e-4 79e-4 201e-4 -270e-4 180e-4 1
-256e-4 15e-4 292e-4 103e-4 -126e-4 -128e-4 214e-4 -68e-4 -288e-4 -96e-4 252e-4 261e-4 -63e-4 1
114e-4 226e-4 52e-4 291e-4 61e-4 170e-4 -25e-4 261e-4 -295e-4 92e-4 224e-4 -168e-4 231e-4 274e-4 1
-90e-4 136e-4 -243e-4 192e-4 73e-4 283e-4 267e-4 -96e-4 216e-4 123e-4 196e-4 65e-4 124e-4 54e-4 -299e-4 1
251e-4 253e-4 39e-4 169e-4 -272e-4 -65e-4 -119e-4 263e-4 298e-4 -115e-4 -207e-4 264e-4 -39e-4 -267e-4 -228e-4 -215e-4 1
-283e-4 163e-4 -286e-4 -13e-4 -45e-4 -25e-4 -188e-4 -111e-4 52e-4 -3e-4 -229e-4 -129e-4 -137e-4 -39e-4 240e-4 -128e-4 -21e-4 1
1e-4 165e-4 29e-4 208e-4 185e-4 -184e-4 -276e-4 19e-4 95e-4 51e-4 131e-4 -108e-4 -36e-4 -189e-4 -41e-4 222e-4 -86e-4 142e-4 1
-279e-4 -70e-4 -282e-4 106e-4 -151e-4 -264e-4 -136e-4 156e-4 218e-4 136e-4 257e-4 -75e-4 228e-4 161e-4 -72e-4 236e-4 -269e-4 104e-4 289e-4 1
28e-4 136e-4 -240e-4 5e-4 -172e-4 -83e-4 -252e-4 13e-4 -228e-4 -222e-4 17e-4 5e-4 -138e-4 126e-4 278e-4 -42e-4 -167e-4 -292e-4 274e-4 -262e-4 1
-78e-4 283e-4 171e-4 -125e-4 221e-4 -262e-4 87e-4 -95e-4 55e-4 -199e-4 -90e-4 287e-4 143e-4 -102e-4 204e-4 -194e-4 99e-4 3e-4 216e-4 211e-4 -283e-4 1
33e-4 111e-4 -12e-4 -282e-4 -140e-4 -95e-4 35e-4 276e-4 -162e-4 47e-4 139e-4 -82e-4 -28e-4 -202e-4 88e-4 260e-4 52e-4 247e-4 196e-4 245e-4 -60e-4 -234e-4 1
-259e-4 -214e-4 -164e-4 -127e-4 -130e-4 251e-4 -82e-4 -26e-4 40e-4 218e-4 -39e-4 76e-4 46e-4 48e-4 -184e-4 -2e-4 -60e-4 200e-4 -162e-4 293e-4 264e-4 -194e-4 28e-4 1
-260e-4 116e-4 -226e-4 89e-4 -150e-4 -172e-4 49e-4 -183e-4 87e-4 -222e-4 284e-4 263e-4 -71e-4 279e-4 -217e-4 -27e-4 73e-4 2e-4 277e-4 247e-4 -183e-4 168e-4 -17e-4 -190e-4 1
-254e-4 2e-4 -288e-4 -286e-4 -207e-4 123e-4 -183e-4 -260e-4 -108e-4 -55e-4 300e-4 131e-4 -135e-4 -182e-4 161e-4 -129e-4 -53e-4 -138e-4 -195e-4 145e-4 87e-4 255e-4 1e-4 263e-4 -41e-4 1
188e-4 22e-4 -198e-4 -88e-4 25e-4 -260e-4 -273e-4 -290e-4 2e-4 27e-4 160e-4 100e-4 20e-4 108e-4 -236e-4 -235e-4 24e-4 166e-4 -186e-4 -44e-4 -80e-4 255e-4 180e-4 64e-4 -35e-4 -113e-4 1
254e-4 -88e-4 14e-4 -97e-4 -48e-4 69e-4 -217e-4 -13e-4 -209e-4 158e-4 -208e-4 288e-4 47e-4 -68e-4 99e-4 14e-4 -258e-4 35e-4 -109e-4 24e-4 292e-4 10e-4 -49e-4 42e-4 -197e-4 257e-4 292e-4 1
-206e-4 -50e-4 -75e-4 -280e-4 -51e-4 111e-4 -226e-4 -26e-4 264e-4 -228e-4 -224e-4 -278e-4 -290e-4 -3e-4 67e-4 205e-4 180e-4 -143e-4 -197e-4 213e-4 35e-4 -222e-4 221e-4 -123e-4 -117e-4 -147e-4 -156e-4 27e-4 1
12e-4 -191e-4 226e-4 0e-4 -171e-4 -89e-4 -155e-4 258e-4 -268e-4 23e-4 266e-4 -90e-4 -118e-4 6e-4 143e-4 250e-4 -139e-4 -251e-4 -47e-4 -42e-4 -235e-4 157e-4 140e-4 262e-4 -44e-4 254e-4 149e-4 250e-4 164e-4 1
-289e-4 105e-4 46e-4 -125e-4 -36e-4 197e-4 -276e-4 126e-4 284e-4 -281e-4 -237e-4 63e-4 293e-4 -159e-4 -172e-4 -159e-4 -35e-4 -17e-4 107e-4 277e-4 110e-4 -124e-4 -209e-4 -61e-4 197e-4 -293e-4 -119e-4 241e-4 24e-4 212e-4 1
148e-4 -69e-4 -56e-4 20e-4 206e-4 190e-4 -70e-4 122e-4 45e-4 273e-4 -19e-4 -76e-4 -251e-4 -227e-4 223e-4 77e-4 -137e-4 223e-4 -92e-4 19e-4 5e-4 6e-4 265e-4 80e-4 -131e-4 175e-4 -213e-4 -174e-4 226e-4 284e-4 86e-4 1
-120e-4 -141e-4 -44e-4 136e-4 -78e-4 283e-4 -247e-4 206e-4 103e-4 56e-4 93e-4 227e-4 -132e-4 257e-4 -259e-4 236e-4 -208e-4 -39e-4 -197e-4 -27e-4 -215e-4 -158e-4 -217e-4 155e-4 -54e-4 91e-4 143e-4 106e-4 -132e-4 33e-4 148e-4 -171e-4 1
199e-4 -83e-4 -178e-4 141e-4 246e-4 118e-4 -180e-4 2e-4 -16e-4 -46e-4 87e-4 272e-4 -296e-4 -106e-4 241e-4 149e-4 292e-4 -279e-4 -269e-4 -52e-4 -34e-4 -89e-4 -123e-4 -9e-4 -149e-4 255e-4 -95e-4 -21e-4 18e-4 299e-4 -44e-4 157e-4 -128e-4 1
258e-4 65e-4 202e-4 130e-4 -176e-4 -87e-4 284e-4 92e-4 -91e-4 -10e-4 -190e-4 -276e-4 -180e-4 282e-4 -287e-4 258e-4 3e-4 -161e-4 -224e-4 212e-4 82e-4 286e-4 18e-4 147e-4 215e-4 65e-4 241e-4 31e-4 -300e-4 -174e-4 152e-4 160e-4 58e-4 12e-4 1
252e-4 108e-4 47e-4 285e-4 204e-4 -185e-4 86e-4 91e-4 -92e-4 270e-4 -297e-4 -16e-4 223e-4 -97e-4 172e-4 229e-4 118e-4 12e-4 -126e-4 160e-4 243e-4 -98e-4 68e-4 238e-4 -297e-4 98e-4 293e-4 136e-4 114e-4 44e-4 298e-4 -231e-4 204e-4 -47e-4 -3e-4 1
-279e-4 116e-4 -141e-4 106e-4 -24e-4 -118e-4 -225e-4 -290e-4 57e-4 -30e-4 121e-4 257e-4 10e-4 -145e-4 173e-4 -35e-4 196e-4 -127e-4 178e-4 222e-4 -254e-4 -23e-4 222e-4 -200e-4 132e-4 -229e-4 63e-4 -232e-4 153e-4 -280e-4 -132e-4 219e-4 -135e-4 -205e-4 111e-4 -18e-4 1
11e-4 -87e-4 240e-4 -88e-4 -58e-4 41e-4 -25e-4 -230e-4 -224e-4 235e-4 77e-4 179e-4 223e-4 271e-4 -250e-4 -128e-4 4e-4 269e-4 -24e-4 64e-4 -63e-4 101e-4 274e-4 109e-4 -124e-4 195e-4 -35e-4 37e-4 -73e-4 -36e-4 -50e-4 -269e-4 112e-4 24e-4 142e-4 -46e-4 -25e-4 1
-106e-4 -226e-4 -131e-4 293e-4 154e-4 295e-4 -149e-4 -32e-4 170e-4 239e-4 -134e-4 -159e-4 -159e-4 151e-4 69e-4 17e-4 110e-4 -54e-4 -182e-4 -89e-4 12e-4 -231e-4 -192e-4 -67e-4 106e-4 29e-4 204e-4 -198e-4 -109e-4 -254e-4 -244e-4 -277e-4 -79e-4 -265e-4 206e-4 241e-4 152e-4 50e-4 1
-19e-4 -180e-4 -124e-4 -203e-4 -73e-4 109e-4 -62e-4 206e-4 160e-4 86e-4 -128e-4 -63e-4 -59e-4 -10e-4 173e-4 260e-4 293e-4 98e-4 -84e-4 162e-4 -36e-4 38e-4 208e-4 -187e-4 -82e-4 -220e-4 -253e-4 -285e-4 -295e-4 191e-4 27e-4 92e-4 294e-4 -6e-4 -100e-4 109e-4 -137e-4 -145e-4 -269e-4 1
-285e-4 96e-4 -152e-4 255e-4 -242e-4 278e-4 88e-4 -40e-4 -167e-4 -219e-4 173e-4 10e-4 -286e-4 -264e-4 249e-4 -238e-4 237e-4 -168e-4 -257e-4 -20e-4 -180e-4 142e-4 -207e-4 -106e-4 -272e-4 211e-4 -167e-4 -15e-4 -104e-4 158e-4 99e-4 37e-4 -26e-4 -34e-4 -52e-4 -49e-4 -239e-4 -121e-4 58e-4 138e-4 1
273e-4 234e-4 -238e-4 61e-4 260e-4 122e-4 251e-4 -96e-4 249e-4 134e-4 -229e-4 -27e-4 -226e-4 -43e-4 -119e-4 -202e-4 -146e-4 -240e-4 -92e-4 138e-4 -255e-4 -246e-4 -207e-4 225e-4 180e-4 213e-4 79e-4 -199e-4 20e-4 -259e-4 -171e-4 244e-4 -267e-4 153e-4 -169e-4 104e-4 156e-4 -275e-4 237e-4 -24e-4 -208e-4 1
-44e-4 33e-4 -213e-4 9e-4 -265e-4 93e-4 -241e-4 -33e-4 20e-4 -167e-4 -34e-4 89e-4 -181e-4 11e-4 -204e-4 135e-4 -49e-4 214e-4 270e-4 -90e-4 38e-4 46e-4 221e-4 100e-4 298e-4 192e-4 -193e-4 -168e-4 159e-4 236e-4 272e-4 295e-4 232e-4 248e-4 -270e-4 -2e-4 -140e-4 -96e-4 79e-4 98e-4 233e-4 32e-4 1
-201e-4 119e-4 53e-4 -171e-4 288e-4 -234e-4 -256e-4 7e-4 246e-4 21e-4 127e-4 5e-4 26e-4 61e-4 -21e-4 33e-4 232e-4 213e-4 -292e-4 238e-4 -176e-4 -148e-4 24e-4 33e-4 35e-4 286e-4 -230e-4 162e-4 -14e-4 191e-4 165e-4 72e-4 89e-4 -220e-4 292e-4 -243e-4 -163e-4 -251e-4 236e-4 203e-4 289e-4 -43e-4 -49e-4 1
287e-4 46e-4 70e-4 79e-4 112e-4 14e-4 175e-4 48e-4 244e-4 219e-4 -129e-4 -271e-4 -149e-4 -44e-4 -74e-4 276e-4 -164e-4 -185e-4 -111e-4 120e-4 -249e-4 -199e-4 258e-4 -28e-4 -191e-4 -91e-4 -33e-4 -232e-4 284e-4 239e-4 -220e-4 -226e-4 -78e-4 -123e-4 223e-4 142e-4 -278e-4 76e-4 198e-4 -10e-4 -75e-4 -95e-4 205e-4 -60e-4 1
135e-4 163e-4 75e-4 257e-4 -107e-4 193e-4 -226e-4 -38e-4 117e-4 -94e-4 -292e-4 244e-4 89e-4 226e-4 198e-4 -222e-4 113e-4 222e-4 292e-4 298e-4 135e-4 -259e-4 60e-4 169e-4 -294e-4 -106e-4 6e-4 -295e-4 253e-4 -178e-4 9e-4 224e-4 23e-4 256e-4 285e-4 264e-4 -11e-4 238e-4 121e-4 255e-4 230e-4 118e-4 295e-4 15e-4 163e-4 1
9e-4 -166e-4 218e-4 154e-4 300e-4 -157e-4 263e-4 -134e-4 -42e-4 -291e-4 134e-4 279e-4 -263e-4 77e-4 130e-4 111e-4 -12e-4 -282e-4 -208e-4 -208e-4 -296e-4 92e-4 -25e-4 175e-4 -22e-4 81e-4 192e-4 44e-4 97e-4 167e-4 -181e-4 195e-4 63e-4 -152e-4 125e-4 -149e-4 -282e-4 -124e-4 -34e-4 76e-4 -170e-4 -6e-4 122e-4 -36e-4 226e-4 -6e-4 1
130e-4 -20e-4 143e-4 43e-4 197e-4 -80e-4 203e-4 111e-4 135e-4 -207e-4 -235e-4 -168e-4 -89e-4 -147e-4 -66e-4 -274e-4 -195e-4 -41e-4 -141e-4 191e-4 -199e-4 108e-4 -109e-4 -297e-4 -209e-4 137e-4 -248e-4 262e-4 -77e-4 247e-4 132e-4 55e-4 -252e-4 -195e-4 266e-4 129e-4 -179e-4 -29e-4 -15e-4 -117e-4 191e-4 -252e-4 -81e-4 -211e-4 99e-4 -174e-4 158e-4 1
1e-4 220e-4 209e-4 102e-4 -182e-4 190e-4 -192e-4 -148e-4 95e-4 -94e-4 -129e-4 233e-4 -37e-4 126e-4 249e-4 -5e-4 204e-4 257e-4 -81e-4 45e-4 197e-4 -195e-4 -292e-4 55e-4 -27e-4 -243e-4 253e-4 150e-4 7e-4 -197e-4 -66e-4 220e-4 -19e-4 -24e-4 -48e-4 121e-4 -149e-4 -167e-4 -38e-4 -101e-4 117e-4 274e-4 -241e-4 245e-4 221e-4 -148e-4 123e-4 -24e-4 1
-14e-4 191e-4 13e-4 -27e-4 203e-4 -81e-4 210e-4 76e-4 181e-4 -53e-4 46e-4 -120e-4 -115e-4 294e-4 161e-4 247e-4 -147e-4 -241e-4 216e-4 33e-4 241e-4 -162e-4 -82e-4 22e-4 205e-4 191e-4 37e-4 -179e-4 -170e-4 -157e-4 -38e-4 -70e-4 -210e-4 251e-4 -249e-4 276e-4 -124e-4 -182e-4 -69e-4 276e-4 -96e-4 215e-4 281e-4 15e-4 132e-4 35e-4 -296e-4 -280e-4 12e-4 1
-75e-4 -214e-4 -71e-4 -14e-4 49e-4 -25e-4 230e-4 88e-4 -277e-4 -176e-4 37e-4 55e-4 -158e-4 -184e-4 -44e-4 -154e-4 287e-4 -258e-4 55e-4 -221e-4 -206e-4 -195e-4 7e-4 24e-4 -46e-4 -25e-4 242e-4 -250e-4 70e-4 -269e-4 -220e-4 -158e-4 108e-4 80e-4 -53e-4 -204e-4 36e-4 -20e-4 -292e-4 227e-4 29e-4 -186e-4 60e-4 -172e-4 -23e-4 114e-4 -207e-4 290e-4 240e-4 186e-4 1
277e-4 128e-4 248e-4 103e-4 8e-4 -76e-4 9e-4 262e-4 -164e-4 -245e-4 220e-4 -188e-4 -121e-4 -54e-4 -80e-4 145e-4 -19e-4 259e-4 -280e-4 -44e-4 251e-4 -23e-4 242e-4 -32e-4 184e-4 -171e-4 112e-4 -194e-4 82e-4 -230e-4 257e-4 71e-4 257e-4 268e-4 219e-4 294e-4 -269e-4 15e-4 156e-4 -165e-4 -141e-4 -224e-4 293e-4 -155e-4 -79e-4 195e-4 43e-4 73e-4 -1e-4 -137e-4 -141e-4 1
90e-4 150e-4 115e-4 -180e-4 -152e-4 -24e-4 2e-4 -292e-4 250e-4 -291e-4 -165e-4 88e-4 275e-4 -197e-4 170e-4 -269e-4 142e-4 132e-4 -18e-4 79e-4 118e-4 115e-4 173e-4 -246e-4 -199e-4 182e-4 -262e-4 -300e-4 -257e-4 -187e-4 -158e-4 243e-4 220e-4 64e-4 264e-4 -23e-4 281e-4 64e-4 185e-4 -49e-4 -55e-4 -192e-4 275e-4 66e-4 -138e-4 -181e-4 -259e-4 21e-4 132e-4 54e-4 -41e-4 -243e-4 1
145e-4 124e-4 85e-4 67e-4 0e-4 49e-4 151e-4 -57e-4 231e-4 -153e-4 -243e-4 49e-4 -184e-4 225e-4 -124e-4 256e-4 199e-4 49e-4 -176e-4 296e-4 -278e-4 191e-4 -86e-4 92e-4 -122e-4 106e-4 -67e-4 -198e-4 -46e-4 43e-4 36e-4 -49e-4 172e-4 182e-4 78e-4 204e-4 -102e-4 142e-4 151e-4 108e-4 255e-4 -177e-4 285e-4 199e-4 -28e-4 -172e-4 -147e-4 -288e-4 85e-4 124e-4 -189e-4 -274e-4 -224e-4 1
-113e-4 169e-4 86e-4 214e-4 -5e-4 -141e-4 -143e-4 237e-4 -192e-4 -40e-4 -281e-4 175e-4 106e-4 -67e-4 250e-4 100e-4 -295e-4 257e-4 -45e-4 133e-4 -138e-4 -117e-4 50e-4 -56e-4 -223e-4 249e-4 271e-4 -136e-4 -121e-4 84e-4 299e-4 -278e-4 225e-4 -78e-4 137e-4 -59e-4 -259e-4 228e-4 -106e-4 216e-4 249e-4 -221e-4 -47e-4 107e-4 176e-4 -179e-4 280e-4 -251e-4 96e-4 -209e-4 273e-4 -204e-4 190e-4 -254e-4 1
230e-4 -56e-4 -288e-4 -279e-4 19e-4 177e-4 -16e-4 125e-4 -130e-4 -164e-4 275e-4 25e-4 247e-4 159e-4 213e-4 127e-4 267e-4 -129e-4 104e-4 98e-4 -95e-4 207e-4 -15e-4 68e-4 -145e-4 -35e-4 280e-4 -14e-4 -121e-4 -215e-4 69e-4 44e-4 -154e-4 -36e-4 -39e-4 -42e-4 57e-4 93e-4 -15e-4 279e-4 178e-4 -287e-4 -148e-4 -167e-4 -42e-4 -69e-4 -99e-4 -228e-4 293e-4 250e-4 -97e-4 256e-4 139e-4 -55e-4 291e-4 1
-158e-4 267e-4 171e-4 100e-4 -100e-4 -216e-4 -221e-4 -144e-4 -242e-4 -270e-4 115e-4 91e-4 127e-4 -160e-4 -168e-4 251e-4 259e-4 -225e-4 -53e-4 90e-4 -158e-4 -8e-4 -93e-4 106e-4 65e-4 -118e-4 -70e-4 4e-4 -153e-4 56e-4 203e-4 248e-4 -2e-4 -210e-4 226e-4 6e-4 -87e-4 174e-4 -278e-4 -3e-4 -195e-4 81e-4 154e-4 -39e-4 -241e-4 -247e-4 23e-4 -137e-4 -165e-4 -195e-4 -185e-4 145e-4 300e-4 -49e-4 -88e-4 216e-4 1
219e-4 106e-4 -176e-4 -83e-4 93e-4 229e-4 -163e-4 292e-4 -40e-4 -297e-4 -177e-4 -94e-4 276e-4 87e-4 193e-4 258e-4 -64e-4 -26e-4 -262e-4 -129e-4 267e-4 214e-4 -62e-4 120e-4 -20e-4 131e-4 108e-4 -22e-4 205e-4 -200e-4 -168e-4 -109e-4 272e-4 -284e-4 164e-4 -255e-4 200e-4 -81e-4 103e-4 251e-4 44e-4 -51e-4 -204e-4 -222e-4 -257e-4 132e-4 152e-4 -107e-4 -123e-4 214e-4 -106e-4 221e-4 94e-4 234e-4 69e-4 -99e-4 -62e-4 1
68e-4 300e-4 -234e-4 49e-4 -247e-4 169e-4 -255e-4 -119e-4 -149e-4 -8e-4 180e-4 -256e-4 297e-4 213e-4 -234e-4 279e-4 105e-4 -206e-4 109e-4 224e-4 286e-4 8e-4 103e-4 -26e-4 60e-4 181e-4 -250e-4 265e-4 188e-4 -283e-4 137e-4 11e-4 24e-4 -148e-4 269e-4 -16e-4 -233e-4 69e-4 125e-4 100e-4 232e-4 -276e-4 289e-4 295e-4 -184e-4 -263e-4 287e-4 242e-4 -286e-4 -197e-4 40e-4 44e-4 77e-4 264e-4 -265e-4 79e-4 296e-4 -225e-4 1
196e-4 -215e-4 252e-4 156e-4 42e-4 212e-4 257e-4 -297e-4 -136e-4 32e-4 69e-4 -81e-4 -151e-4 294e-4 -149e-4 -190e-4 113e-4 24e-4 220e-4 130e-4 68e-4 49e-4 -34e-4 77e-4 -262e-4 -236e-4 -48e-4 -29e-4 106e-4 263e-4 -10e-4 287e-4 -215e-4 -224e-4 -126e-4 -27e-4 123e-4 -215e-4 -171e-4 -11e-4 264e-4 -31e-4 -60e-4 -85e-4 -199e-4 -17e-4 191e-4 -252e-4 224e-4 8e-4 -92e-4 256e-4 -224e-4 263e-4 23e-4 47e-4 3e-4 228e-4 -164e-4 1
-264e-4 152e-4 72e-4 -262e-4 -271e-4 23e-4 127e-4 -133e-4 270e-4 -259e-4 238e-4 134e-4 -112e-4 -98e-4 -62e-4 -183e-4 -167e-4 300e-4 218e-4 -175e-4 -28e-4 169e-4 -99e-4 -244e-4 69e-4 167e-4 42e-4 63e-4 -75e-4 -291e-4 -286e-4 200e-4 -267e-4 -132e-4 -41e-4 265e-4 -260e-4 -291e-4 -65e-4 -214e-4 236e-4 -123e-4 -265e-4 240e-4 -95e-4 -86e-4 153e-4 -5e-4 -52e-4 202e-4 218e-4 80e-4 32e-4 101e-4 -225e-4 -101e-4 -115e-4 -108e-4 4e-4 295e-4 1
136e-4 185e-4 72e-4 -277e-4 199e-4 -279e-4 -193e-4 291e-4 142e-4 296e-4 51e-4 47e-4 -225e-4 130e-4 -101e-4 226e-4 206e-4 277e-4 263e-4 213e-4 189e-4 289e-4 160e-4 182e-4 -131e-4 -26e-4 237e-4 8e-4 276e-4 105e-4 252e-4 -35e-4 -39e-4 17e-4 -285e-4 -254e-4 168e-4 168e-4 64e-4 -63e-4 220e-4 154e-4 -86e-4 187e-4 43e-4 -152e-4 93e-4 147e-4 -245e-4 -187e-4 64e-4 -292e-4 -39e-4 254e-4 -245e-4 13e-4 87e-4 -285e-4 32e-4 46e-4 16e-4 1
-250e-4 -87e-4 -217e-4 36e-4 -178e-4 -233e-4 -169e-4 1e-4 119e-4 48e-4 -62e-4 -273e-4 -113e-4 216e-4 287e-4 74e-4 9e-4 0e-4 87e-4 130e-4 239e-4 172e-4 -225e-4 -97e-4 117e-4 -63e-4 -257e-4 -54e-4 -71e-4 -51e-4 104e-4 88e-4 -85e-4 -145e-4 6e-4 68e-4 -299e-4 14e-4 154e-4 209e-4 -126e-4 -151e-4 -269e-4 79e-4 147e-4 267e-4 50e-4 225e-4 201e-4 25e-4 -186e-4 297e-4 -1e-4 261e-4 -18e-4 139e-4 -289e-4 18e-4 -212e-4 203e-4 -183e-4 213e-4 1
-75e-4 -29e-4 147e-4 81e-4 -64e-4 -245e-4 -196e-4 227e-4 226e-4 223e-4 -134e-4 -168e-4 -1e-4 -251e-4 -231e-4 -77e-4 -297e-4 -237e-4 133e-4 -279e-4 -233e-4 -244e-4 -291e-4 -265e-4 250e-4 47e-4 40e-4 -281e-4 -291e-4 272e-4 -84e-4 180e-4 -96e-4 -28e-4 2e-4 295e-4 263e-4 234e-4 -43e-4 -61e-4 -113e-4 -85e-4 100e-4 -239e-4 -56e-4 268e-4 163e-4 -264e-4 39e-4 34e-4 116e-4 -178e-4 -284e-4 276e-4 -111e-4 217e-4 -205e-4 -111e-4 -77e-4 -70e-4 -120e-4 11e-4 -200e-4 1
-240e-4 21e-4 -151e-4 -236e-4 153e-4 -147e-4 -64e-4 -256e-4 -7e-4 52e-4 -241e-4 -209e-4 153e-4 -95e-4 -67e-4 -111e-4 -178e-4 -242e-4 -93e-4 -245e-4 -182e-4 -211e-4 -75e-4 -8e-4 -42e-4 239e-4 132e-4 -46e-4 -267e-4 -43e-4 -101e-4 33e-4 58e-4 65e-4 165e-4 91e-4 95e-4 -209e-4 136e-4 -50e-4 201e-4 51e-4 -118e-4 -184e-4 -55e-4 -226e-4 147e-4 -17e-4 245e-4 11e-4 43e-4 79e-4 119e-4 167e-4 73e-4 60e-4 23e-4 105e-4 182e-4 223e-4 -283e-4 79e-4 -170e-4 9e-4 1
-128e-4 9e-4 280e-4 -171e-4 261e-4 -147e-4 -130e-4 168e-4 -145e-4 -162e-4 -136e-4 -219e-4 -41e-4 -59e-4 64e-4 22e-4 -125e-4 -17e-4 184e-4 17e-4 -221e-4 138e-4 -143e-4 263e-4 61e-4 160e-4 -190e-4 -141e-4 23e-4 -230e-4 -109e-4 191e-4 247e-4 -265e-4 -253e-4 -104e-4 64e-4 74e-4 219e-4 63e-4 215e-4 83e-4 50e-4 -177e-4 -111e-4 84e-4 -267e-4 -23e-4 -85e-4 -237e-4 -48e-4 11e-4 34e-4 276e-4 112e-4 -50e-4 68e-4 -250e-4 -63e-4 -3e-4 282e-4 -294e-4 -100e-4 -201e-4 -162e-4 1
-72e-4 77e-4 218e-4 -28e-4 -156e-4 -134e-4 -67e-4 -223e-4 18e-4 287e-4 222e-4 221e-4 252e-4 254e-4 142e-4 149e-4 294e-4 224e-4 186e-4 -113e-4 224e-4 64e-4 -100e-4 143e-4 -225e-4 -17e-4 -90e-4 -66e-4 -155e-4 -164e-4 -87e-4 -279e-4 -133e-4 197e-4 71e-4 -112e-4 -250e-4 68e-4 -216e-4 -57e-4 -84e-4 -211e-4 151e-4 -99e-4 50e-4 -132e-4 288e-4 -282e-4 -78e-4 23e-4 191e-4 265e-4 -263e-4 -247e-4 75e-4 211e-4 272e-4 57e-4 -162e-4 199e-4 -231e-4 223e-4 26e-4 280e-4 19e-4 25e-4 1
286e-4 -209e-4 192e-4 46e-4 125e-4 -227e-4 -32e-4 -236e-4 30e-4 -281e-4 -116e-4 35e-4 -69e-4 20e-4 -32e-4 -42e-4 13e-4 199e-4 125e-4 -288e-4 1e-4 -134e-4 -3e-4 -251e-4 -182e-4 141e-4 140e-4 -78e-4 -16e-4 65e-4 279e-4 206e-4 289e-4 -12e-4 -38e-4 -124e-4 30e-4 -154e-4 60e-4 -204e-4 106e-4 65e-4 234e-4 280e-4 -104e-4 105e-4 160e-4 -147e-4 192e-4 -52e-4 -262e-4 -47e-4 -220e-4 -228e-4 -261e-4 231e-4 219e-4 182e-4 283e-4 195e-4 35e-4 232e-4 -126e-4 276e-4 209e-4 107e-4 -287e-4 1
95e-4 265e-4 275e-4 161e-4 -131e-4 82e-4 -248e-4 77e-4 61e-4 148e-4 -57e-4 259e-4 10e-4 -210e-4 152e-4 65e-4 -101e-4 -135e-4 -163e-4 152e-4 -254e-4 72e-4 280e-4 45e-4 -123e-4 282e-4 202e-4 189e-4 -292e-4 289e-4 -61e-4 -240e-4 154e-4 -133e-4 221e-4 -87e-4 109e-4 177e-4 -174e-4 22e-4 -32e-4 -159e-4 -127e-4 37e-4 -166e-4 -116e-4 242e-4 15e-4 -61e-4 267e-4 137e-4 179e-4 168e-4 222e-4 265e-4 18e-4 -127e-4 232e-4 219e-4 16e-4 -89e-4 -11e-4 -142e-4 -294e-4 48e-4 -179e-4 135e-4 89e-4 1
225e-4 -117e-4 150e-4 160e-4 246e-4 152e-4 72e-4 -89e-4 -245e-4 -213e-4 -191e-4 -201e-4 251e-4 96e-4 -160e-4 154e-4 106e-4 -114e-4 186e-4 159e-4 234e-4 -263e-4 -102e-4 160e-4 200e-4 99e-4 -3e-4 57e-4 -123e-4 -21e-4 -116e-4 -272e-4 269e-4 -238e-4 -234e-4 263e-4 -65e-4 156e-4 26e-4 152e-4 43e-4 -196e-4 97e-4 -245e-4 179e-4 -16e-4 119e-4 176e-4 39e-4 219e-4 -202e-4 -132e-4 110e-4 254e-4 137e-4 189e-4 217e-4 -148e-4 27e-4 -151e-4 58e-4 -160e-4 -102e-4 -70e-4 -79e-4 164e-4 -141e-4 -195e-4 -195e-4 1
135e-4 -247e-4 164e-4 -145e-4 83e-4 273e-4 29e-4 -14e-4 107e-4 -286e-4 96e-4 198e-4 156e-4 8e-4 10e-4 295e-4 96e-4 20e-4 -4e-4 -122e-4 -198e-4 201e-4 -116e-4 156e-4 -143e-4 169e-4 -192e-4 251e-4 -174e-4 249e-4 26e-4 23e-4 206e-4 272e-4 49e-4 295e-4 27e-4 275e-4 173e-4 31e-4 196e-4 103e-4 249e-4 -77e-4 -130e-4 -54e-4 249e-4 -96e-4 -49e-4 -248e-4 28e-4 -237e-4 36e-4 129e-4 -270e-4 52e-4 68e-4 70e-4 118e-4 -86e-4 -5e-4 -71e-4 21e-4 106e-4 93e-4 -121e-4 -292e-4 98e-4 58e-4 -73e-4 1
-61e-4 -233e-4 27e-4 93e-4 -92e-4 0e-4 -202e-4 144e-4 -296e-4 59e-4 -205e-4 117e-4 -144e-4 -186e-4 246e-4 -117e-4 48e-4 -153e-4 84e-4 147e-4 33e-4 255e-4 235e-4 -17e-4 -87e-4 -102e-4 -138e-4 -132e-4 250e-4 -136e-4 -150e-4 -178e-4 152e-4 298e-4 234e-4 -167e-4 141e-4 -163e-4 41e-4 24e-4 -160e-4 -279e-4 67e-4 -122e-4 -69e-4 -60e-4 208e-4 200e-4 -265e-4 -209e-4 -164e-4 245e-4 180e-4 278e-4 -154e-4 -86e-4 69e-4 -159e-4 -14e-4 56e-4 -234e-4 92e-4 186e-4 -270e-4 241e-4 172e-4 -99e-4 -54e-4 -89e-4 -295e-4 11e-4 1
-257e-4 -27e-4 231e-4 -107e-4 -227e-4 -192e-4 -188e-4 109e-4 39e-4 -193e-4 156e-4 290e-4 235e-4 194e-4 -13e-4 -154e-4 141e-4 80e-4 57e-4 92e-4 121e-4 146e-4 76e-4 262e-4 -90e-4 -100e-4 -234e-4 -152e-4 -57e-4 -55e-4 -279e-4 -54e-4 103e-4 167e-4 151e-4 281e-4 -203e-4 -245e-4 -124e-4 239e-4 -293e-4 -255e-4 140e-4 -15e-4 125e-4 -165e-4 -59e-4 83e-4 124e-4 50e-4 299e-4 -252e-4 218e-4 165e-4 -168e-4 235e-4 72e-4 298e-4 -239e-4 57e-4 -180e-4 -49e-4 -173e-4 147e-4 -148e-4 -281e-4 74e-4 -167e-4 -146e-4 -5e-4 -275e-4 183e-4 1
-273e-4 194e-4 -232e-4 141e-4 -206e-4 181e-4 257e-4 213e-4 -201e-4 -169e-4 251e-4 103e-4 257e-4 119e-4 -53e-4 235e-4 88e-4 189e-4 24e-4 148e-4 -181e-4 -232e-4 -85e-4 78e-4 -194e-4 -202e-4 63e-4 -192e-4 -100e-4 -187e-4 -211e-4 -297e-4 224e-4 142e-4 -60e-4 -207e-4 14e-4 199e-4 -237e-4 287e-4 139e-4 273e-4 5e-4 101e-4 -259e-4 -271e-4 -17e-4 189e-4 148e-4 -76e-4 -25e-4 29e-4 189e-4 152e-4 246e-4 -244e-4 -25e-4 226e-4 -123e-4 148e-4 166e-4 2e-4 299e-4 -114e-4 28e-4 222e-4 107e-4 123e-4 273e-4 107e-4 188e-4 -75e-4 13e-4 1
-283e-4 -236e-4 -149e-4 205e-4 -182e-4 68e-4 -35e-4 16e-4 254e-4 10e-4 -159e-4 -191e-4 213e-4 -159e-4 166e-4 -262e-4 156e-4 180e-4 283e-4 33e-4 254e-4 80e-4 -172e-4 -286e-4 250e-4 -94e-4 -25e-4 -234e-4 173e-4 -10e-4 -288e-4 -28e-4 213e-4 -278e-4 279e-4 111e-4 -186e-4 -200e-4 29e-4 286e-4 158e-4 -207e-4 210e-4 242e-4 51e-4 -256e-4 -108e-4 -127e-4 -244e-4 -181e-4 -257e-4 -180e-4 268e-4 242e-4 12e-4 -95e-4 -135e-4 246e-4 -147e-4 -67e-4 -78e-4 -209e-4 215e-4 61e-4 276e-4 145e-4 -27e-4 -163e-4 -8e-4 291e-4 -46e-4 -229e-4 -29e-4 -242e-4 1
-278e-4 142e-4 -11e-4 186e-4 132e-4 146e-4 -231e-4 -111e-4 -81e-4 -266e-4 139e-4 124e-4 63e-4 63e-4 223e-4 -149e-4 -117e-4 -69e-4 -66e-4 -240e-4 74e-4 -232e-4 157e-4 29e-4 -78e-4 -76e-4 -37e-4 -142e-4 233e-4 90e-4 -191e-4 189e-4 -299e-4 183e-4 19e-4 -32e-4 -2e-4 -87e-4 -165e-4 89e-4 -265e-4 91e-4 168e-4 248e-4 -276e-4 -166e-4 -63e-4 205e-4 -199e-4 3e-4 146e-4 -95e-4 228e-4 41e-4 -200e-4 -46e-4 -52e-4 203e-4 288e-4 -182e-4 -118e-4 208e-4 67e-4 143e-4 109e-4 266e-4 131e-4 -276e-4 108e-4 -156e-4 135e-4 -170e-4 -238e-4 -1e-4 97e-4 1
140e-4 -203e-4 -94e-4 -23e-4 190e-4 132e-4 -30e-4 220e-4 -191e-4 33e-4 -144e-4 274e-4 250e-4 -35e-4 -275e-4 275e-4 -201e-4 79e-4 165e-4 -29e-4 -204e-4 -10e-4 -158e-4 -214e-4 116e-4 89e-4 -272e-4 190e-4 296e-4 -167e-4 273e-4 100e-4 203e-4 -62e-4 221e-4 -272e-4 85e-4 -237e-4 120e-4 -214e-4 -45e-4 -260e-4 165e-4 -215e-4 0e-4 -260e-4 55e-4 -257e-4 -231e-4 -226e-4 -254e-4 298e-4 14e-4 62e-4 15e-4 -208e-4 250e-4 181e-4 66e-4 34e-4 -125e-4 63e-4 238e-4 -45e-4 35e-4 -62e-4 -46e-4 -78e-4 18e-4 13e-4 249e-4 30e-4 9e-4 -296e-4 192e-4 -42e-4 1
-65e-4 -149e-4 -53e-4 -135e-4 -214e-4 -35e-4 108e-4 -93e-4 -159e-4 -132e-4 266e-4 -225e-4 23e-4 95e-4 -84e-4 -138e-4 -261e-4 156e-4 -79e-4 110e-4 -185e-4 18e-4 -75e-4 -4e-4 223e-4 156e-4 44e-4 -215e-4 -230e-4 -228e-4 -64e-4 -178e-4 236e-4 174e-4 269e-4 169e-4 -290e-4 -129e-4 169e-4 143e-4 253e-4 -188e-4 -104e-4 -285e-4 -51e-4 15e-4 -81e-4 231e-4 1e-4 15e-4 -30e-4 57e-4 -28e-4 -6e-4 -252e-4 -271e-4 -290e-4 151e-4 -257e-4 -89e-4 -222e-4 23e-4 163e-4 11e-4 -183e-4 -48e-4 -187e-4 -103e-4 -270e-4 -101e-4 -162e-4 -274e-4 150e-4 -271e-4 272e-4 -68e-4 186e-4 1
-123e-4 244e-4 -291e-4 -71e-4 -159e-4 -236e-4 -284e-4 -160e-4 28e-4 290e-4 -214e-4 229e-4 252e-4 -33e-4 -101e-4 107e-4 -292e-4 256e-4 -14e-4 60e-4 -35e-4 255e-4 94e-4 113e-4 242e-4 241e-4 246e-4 176e-4 -15e-4 -210e-4 -116e-4 190e-4 276e-4 103e-4 -164e-4 -87e-4 238e-4 -274e-4 229e-4 -248e-4 24e-4 -152e-4 -76e-4 26e-4 106e-4 -259e-4 118e-4 186e-4 214e-4 -234e-4 -265e-4 -166e-4 268e-4 120e-4 259e-4 98e-4 257e-4 -22e-4 -255e-4 -78e-4 -102e-4 11e-4 89e-4 6e-4 230e-4 -277e-4 283e-4 -27e-4 -105e-4 248e-4 233e-4 246e-4 -134e-4 -65e-4 -210e-4 -85e-4 191e-4 -132e-4 1
-247e-4 112e-4 -11e-4 -285e-4 -146e-4 -199e-4 -260e-4 140e-4 186e-4 -121e-4 -77e-4 279e-4 179e-4 -190e-4 114e-4 -71e-4 -236e-4 -170e-4 46e-4 218e-4 186e-4 205e-4 224e-4 76e-4 143e-4 296e-4 -46e-4 153e-4 -34e-4 113e-4 64e-4 95e-4 279e-4 -66e-4 86e-4 -192e-4 -115e-4 52e-4 -223e-4 -274e-4 129e-4 300e-4 205e-4 -238e-4 171e-4 -188e-4 -61e-4 165e-4 59e-4 224e-4 -207e-4 43e-4 -263e-4 -17e-4 236e-4 43e-4 -168e-4 285e-4 -129e-4 140e-4 19e-4 153e-4 -51e-4 201e-4 92e-4 -272e-4 213e-4 -40e-4 -177e-4 -7e-4 -35e-4 -275e-4 279e-4 -214e-4 32e-4 226e-4 -115e-4 -76e-4 0e-4 1
-218e-4 -126e-4 166e-4 80e-4 108e-4 163e-4 183e-4 -195e-4 276e-4 200e-4 276e-4 -215e-4 -266e-4 -240e-4 -281e-4 -15e-4 -263e-4 -25e-4 18e-4 -120e-4 250e-4 188e-4 45e-4 -283e-4 165e-4 50e-4 -57e-4 -69e-4 54e-4 -241e-4 -277e-4 151e-4 224e-4 -98e-4 103e-4 -144e-4 -117e-4 -63e-4 -217e-4 104e-4 -259e-4 -122e-4 27e-4 -296e-4 165e-4 251e-4 239e-4 -134e-4 -261e-4 132e-4 -73e-4 -37e-4 231e-4 148e-4 -107e-4 -259e-4 86e-4 120e-4 108e-4 223e-4 136e-4 -22e-4 153e-4 45e-4 278e-4 -276e-4 -220e-4 183e-4 129e-4 -135e-4 140e-4 -136e-4 256e-4 221e-4 219e-4 215e-4 -124e-4 -27e-4 122e-4 192e-4 1
-8e-4 55e-4 167e-4 107e-4 264e-4 85e-4 -7e-4 -55e-4 67e-4 255e-4 257e-4 243e-4 -70e-4 -29e-4 -280e-4 -226e-4 -31e-4 99e-4 -136e-4 -30e-4 -42e-4 202e-4 -284e-4 -137e-4 195e-4 -187e-4 -76e-4 -145e-4 -185e-4 93e-4 -242e-4 -124e-4 -231e-4 -203e-4 179e-4 262e-4 179e-4 -275e-4 -241e-4 -23e-4 -248e-4 241e-4 183e-4 -88e-4 64e-4 148e-4 -187e-4 46e-4 26e-4 91e-4 98e-4 -3e-4 -216e-4 -66e-4 151e-4 274e-4 57e-4 137e-4 141e-4 146e-4 -28e-4 -109e-4 -146e-4 -246e-4 38e-4 60e-4 85e-4 -232e-4 25e-4 289e-4 -119e-4 -152e-4 -183e-4 244e-4 -91e-4 188e-4 -62e-4 67e-4 240e-4 -135e-4 -92e-4 1
6e-4 -125e-4 -159e-4 109e-4 135e-4 200e-4 59e-4 -266e-4 244e-4 -223e-4 -276e-4 76e-4 -46e-4 -141e-4 -82e-4 105e-4 154e-4 222e-4 -21e-4 136e-4 46e-4 193e-4 48e-4 -217e-4 -244e-4 -158e-4 269e-4 181e-4 -120e-4 -207e-4 -292e-4 -234e-4 -276e-4 -113e-4 -15e-4 -102e-4 171e-4 111e-4 254e-4 223e-4 -23e-4 -30e-4 270e-4 93e-4 -193e-4 104e-4 174e-4 -53e-4 -228e-4 20e-4 -163e-4 -273e-4 87e-4 -243e-4 -3e-4 53e-4 -283e-4 149e-4 24e-4 298e-4 -290e-4 245e-4 23e-4 101e-4 -248e-4 297e-4 157e-4 -201e-4 133e-4 115e-4 -174e-4 279e-4 -283e-4 -289e-4 270e-4 118e-4 56e-4 -121e-4 114e-4 -259e-4 -154e-4 -8e-4 1
228e-4 120e-4 -130e-4 283e-4 180e-4 0e-4 296e-4 -38e-4 -265e-4 100e-4 252e-4 121e-4 -151e-4 31e-4 -126e-4 164e-4 102e-4 291e-4 269e-4 -172e-4 215e-4 -220e-4 102e-4 -34e-4 101e-4 200e-4 -266e-4 -3e-4 -137e-4 -25e-4 97e-4 -20e-4 -173e-4 -39e-4 -291e-4 -178e-4 -191e-4 179e-4 -146e-4 177e-4 -54e-4 -57e-4 -258e-4 -70e-4 -219e-4 -190e-4 -202e-4 -262e-4 292e-4 -184e-4 -256e-4 -42e-4 124e-4 -150e-4 55e-4 -184e-4 -249e-4 98e-4 -72e-4 -137e-4 249e-4 287e-4 201e-4 -125e-4 60e-4 107e-4 224e-4 278e-4 -125e-4 33e-4 242e-4 -228e-4 -250e-4 -285e-4 289e-4 5e-4 -199e-4 161e-4 -211e-4 -300e-4 -252e-4 -13e-4 261e-4 1
12e-4 -40e-4 169e-4 92e-4 -180e-4 -72e-4 13e-4 -172e-4 221e-4 213e-4 -276e-4 74e-4 157e-4 -204e-4 141e-4 -141e-4 -19e-4 -184e-4 82e-4 -42e-4 -84e-4 36e-4 -156e-4 271e-4 -72e-4 -293e-4 -65e-4 194e-4 67e-4 -170e-4 118e-4 51e-4 137e-4 150e-4 -186e-4 -44e-4 -246e-4 240e-4 2e-4 227e-4 26e-4 -97e-4 -87e-4 -66e-4 -53e-4 85e-4 55e-4 -38e-4 -299e-4 203e-4 218e-4 -157e-4 137e-4 195e-4 -208e-4 228e-4 -18e-4 -198e-4 -76e-4 -189e-4 136e-4 114e-4 -155e-4 -183e-4 150e-4 230e-4 -79e-4 -135e-4 -80e-4 -21e-4 74e-4 34e-4 55e-4 -43e-4 280e-4 -148e-4 -269e-4 -74e-4 -37e-4 193e-4 248e-4 -284e-4 50e-4 -283e-4 1
-122e-4 -95e-4 -35e-4 -65e-4 -226e-4 136e-4 77e-4 79e-4 -106e-4 -192e-4 -296e-4 101e-4 47e-4 286e-4 37e-4 120e-4 51e-4 -37e-4 112e-4 -18e-4 61e-4 -224e-4 147e-4 -72e-4 183e-4 54e-4 -11e-4 -271e-4 -192e-4 243e-4 -245e-4 -125e-4 -70e-4 248e-4 149e-4 0e-4 133e-4 108e-4 -296e-4 -231e-4 106e-4 -144e-4 -88e-4 185e-4 103e-4 205e-4 -199e-4 119e-4 -132e-4 204e-4 -80e-4 16e-4 270e-4 -263e-4 5e-4 0e-4 -158e-4 -43e-4 226e-4 11e-4 187e-4 -164e-4 146e-4 41e-4 233e-4 28e-4 -85e-4 -16e-4 -260e-4 18e-4 214e-4 288e-4 1e-4 209e-4 6e-4 -30e-4 -137e-4 -4e-4 -31e-4 42e-4 -148e-4 -35e-4 96e-4 152e-4 206e-4 1
-128e-4 92e-4 -260e-4 -206e-4 296e-4 -90e-4 24e-4 -248e-4 235e-4 12e-4 -259e-4 125e-4 -189e-4 31e-4 -168e-4 -290e-4 52e-4 -53e-4 62e-4 231e-4 144e-4 -54e-4 232e-4 -215e-4 -267e-4 42e-4 -281e-4 154e-4 -274e-4 -128e-4 -13e-4 -86e-4 139e-4 -4e-4 -132e-4 -256e-4 -261e-4 209e-4 99e-4 254e-4 -186e-4 89e-4 -6e-4 146e-4 -249e-4 -66e-4 41e-4 129e-4 289e-4 198e-4 -92e-4 293e-4 223e-4 -209e-4 44e-4 114e-4 -117e-4 -59e-4 229e-4 196e-4 -227e-4 129e-4 104e-4 -77e-4 -39e-4 -299e-4 -12e-4 -267e-4 -34e-4 -213e-4 -116e-4 -42e-4 159e-4 145e-4 12e-4 -198e-4 4e-4 -245e-4 188e-4 -121e-4 -40e-4 261e-4 -87e-4 -171e-4 -257e-4 108e-4 1
264e-4 -290e-4 280e-4 215e-4 4e-4 -298e-4 90e-4 48e-4 -201e-4 -38e-4 -135e-4 -96e-4 -226e-4 -121e-4 291e-4 86e-4 243e-4 280e-4 -277e-4 -75e-4 115e-4 -282e-4 -296e-4 240e-4 125e-4 -121e-4 -246e-4 105e-4 124e-4 -105e-4 -138e-4 -73e-4 -207e-4 162e-4 252e-4 257e-4 42e-4 -44e-4 -104e-4 219e-4 -39e-4 97e-4 -47e-4 -1e-4 -37e-4 -150e-4 -28e-4 70e-4 292e-4 -18e-4 212e-4 -76e-4 -107e-4 249e-4 -278e-4 -193e-4 -77e-4 -18e-4 -128e-4 29e-4 -76e-4 -134e-4 -267e-4 -76e-4 97e-4 -32e-4 -37e-4 -83e-4 -33e-4 84e-4 -258e-4 -267e-4 -143e-4 208e-4 147e-4 8e-4 75e-4 115e-4 64e-4 -98e-4 -7e-4 -14e-4 -30e-4 194e-4 -144e-4 294e-4 65e-4 1
-156e-4 99e-4 -238e-4 -227e-4 -34e-4 -223e-4 205e-4 -87e-4 164e-4 14e-4 -259e-4 -25e-4 45e-4 -296e-4 207e-4 141e-4 141e-4 133e-4 75e-4 197e-4 -102e-4 142e-4 100e-4 -4e-4 -202e-4 -218e-4 -136e-4 45e-4 74e-4 282e-4 139e-4 91e-4 -174e-4 85e-4 -247e-4 144e-4 -95e-4 -185e-4 -66e-4 189e-4 92e-4 -123e-4 -164e-4 -75e-4 -202e-4 55e-4 30e-4 217e-4 150e-4 -130e-4 87e-4 195e-4 276e-4 -112e-4 -262e-4 215e-4 -97e-4 -45e-4 -166e-4 -178e-4 -20e-4 270e-4 -287e-4 -295e-4 80e-4 -8e-4 -81e-4 -245e-4 19e-4 -149e-4 -170e-4 -232e-4 -140e-4 128e-4 -26e-4 -167e-4 -226e-4 -103e-4 -136e-4 126e-4 -79e-4 102e-4 254e-4 201e-4 -123e-4 -235e-4 210e-4 -52e-4 1
-92e-4 -226e-4 -145e-4 -50e-4 -107e-4 -150e-4 261e-4 -35e-4 -234e-4 287e-4 81e-4 -220e-4 64e-4 240e-4 -15e-4 -117e-4 280e-4 180e-4 143e-4 270e-4 289e-4 273e-4 -74e-4 -171e-4 267e-4 -180e-4 145e-4 138e-4 76e-4 -71e-4 154e-4 275e-4 101e-4 40e-4 280e-4 -113e-4 -247e-4 -251e-4 76e-4 174e-4 -135e-4 177e-4 286e-4 82e-4 60e-4 -141e-4 168e-4 -95e-4 259e-4 188e-4 248e-4 -12e-4 -87e-4 -170e-4 -75e-4 -11e-4 -192e-4 -210e-4 -68e-4 134e-4 224e-4 -81e-4 7e-4 204e-4 -237e-4 84e-4 -92e-4 -246e-4 16e-4 6e-4 -85e-4 138e-4 -288e-4 167e-4 33e-4 129e-4 -51e-4 -193e-4 -128e-4 217e-4 -248e-4 91e-4 -134e-4 -283e-4 226e-4 207e-4 196e-4 77e-4 262e-4 1
136e-4 -271e-4 146e-4 98e-4 -57e-4 230e-4 -292e-4 273e-4 -256e-4 -96e-4 23e-4 -264e-4 -162e-4 149e-4 -118e-4 162e-4 -151e-4 -153e-4 -43e-4 216e-4 91e-4 -205e-4 224e-4 -174e-4 -228e-4 92e-4 195e-4 75e-4 -85e-4 -262e-4 242e-4 119e-4 -75e-4 192e-4 -98e-4 -128e-4 -58e-4 -99e-4 242e-4 46e-4 5e-4 188e-4 288e-4 218e-4 -60e-4 -82e-4 -12e-4 -174e-4 283e-4 -290e-4 -263e-4 22e-4 -209e-4 240e-4 -118e-4 167e-4 253e-4 -218e-4 119e-4 -157e-4 257e-4 -256e-4 -157e-4 27e-4 67e-4 162e-4 -105e-4 109e-4 174e-4 -213e-4 103e-4 74e-4 -290e-4 -9e-4 -84e-4 298e-4 64e-4 83e-4 -293e-4 -203e-4 156e-4 115e-4 14e-4 -123e-4 6e-4 -76e-4 37e-4 40e-4 -84e-4 -259e-4 1
-248e-4 -281e-4 -114e-4 173e-4 32e-4 -263e-4 -28e-4 238e-4 -22e-4 -233e-4 -45e-4 -288e-4 -167e-4 123e-4 55e-4 -24e-4 210e-4 -261e-4 95e-4 -187e-4 12e-4 129e-4 -46e-4 -66e-4 230e-4 297e-4 146e-4 280e-4 -30e-4 -290e-4 -295e-4 -145e-4 186e-4 -148e-4 58e-4 -221e-4 -47e-4 270e-4 263e-4 -142e-4 -165e-4 110e-4 -158e-4 38e-4 -102e-4 -168e-4 -160e-4 -181e-4 -170e-4 -266e-4 -16e-4 -21e-4 60e-4 -293e-4 -152e-4 -292e-4 -235e-4 167e-4 143e-4 107e-4 16e-4 -164e-4 101e-4 136e-4 68e-4 158e-4 58e-4 -1e-4 186e-4 -110e-4 -25e-4 -292e-4 18e-4 -65e-4 -246e-4 211e-4 -239e-4 -293e-4 -219e-4 174e-4 -298e-4 -49e-4 -165e-4 101e-4 97e-4 -73e-4 -17e-4 -113e-4 -77e-4 -135e-4 -208e-4 1
38e-4 55e-4 -212e-4 -176e-4 269e-4 -64e-4 -91e-4 36e-4 273e-4 249e-4 158e-4 -216e-4 141e-4 285e-4 64e-4 -131e-4 -115e-4 -196e-4 62e-4 -111e-4 205e-4 -219e-4 167e-4 141e-4 -77e-4 -236e-4 -231e-4 -43e-4 36e-4 101e-4 77e-4 295e-4 34e-4 140e-4 229e-4 -228e-4 -106e-4 121e-4 55e-4 239e-4 209e-4 54e-4 -178e-4 158e-4 37e-4 -292e-4 -70e-4 11e-4 120e-4 -157e-4 -104e-4 -16e-4 221e-4 -253e-4 -134e-4 293e-4 17e-4 -242e-4 -187e-4 -28e-4 -186e-4 -116e-4 271e-4 163e-4 283e-4 -47e-4 179e-4 141e-4 -245e-4 -156e-4 204e-4 68e-4 215e-4 -2e-4 84e-4 -209e-4 279e-4 147e-4 -168e-4 221e-4 -62e-4 138e-4 198e-4 -236e-4 70e-4 244e-4 233e-4 -111e-4 -237e-4 -92e-4 -106e-4 -281e-4 1
55e-4 -57e-4 -56e-4 239e-4 239e-4 120e-4 271e-4 124e-4 -131e-4 -60e-4 -300e-4 -76e-4 222e-4 245e-4 -242e-4 -141e-4 261e-4 -208e-4 -275e-4 -155e-4 257e-4 -28e-4 -65e-4 69e-4 40e-4 -159e-4 -204e-4 -39e-4 122e-4 64e-4 -257e-4 261e-4 -237e-4 169e-4 -262e-4 22e-4 18e-4 7e-4 99e-4 14e-4 94e-4 194e-4 1e-4 -178e-4 299e-4 -289e-4 -192e-4 134e-4 -225e-4 -87e-4 -174e-4 -291e-4 -49e-4 180e-4 -228e-4 -83e-4 49e-4 -81e-4 3e-4 -8e-4 176e-4 176e-4 271e-4 286e-4 221e-4 -85e-4 173e-4 85e-4 -215e-4 -269e-4 -225e-4 8e-4 160e-4 -91e-4 2e-4 124e-4 -111e-4 104e-4 84e-4 174e-4 -74e-4 -48e-4 205e-4 -286e-4 -1e-4 -26e-4 185e-4 205e-4 60e-4 -188e-4 -178e-4 -81e-4 157e-4 1
97e-4 -80e-4 131e-4 -237e-4 -120e-4 95e-4 135e-4 82e-4 238e-4 -155e-4 -231e-4 224e-4 -137e-4 -254e-4 296e-4 -83e-4 214e-4 256e-4 176e-4 17e-4 8e-4 186e-4 -163e-4 -279e-4 162e-4 144e-4 292e-4 53e-4 146e-4 72e-4 -77e-4 -24e-4 -92e-4 172e-4 291e-4 185e-4 -23e-4 125e-4 -9e-4 -17e-4 154e-4 -233e-4 -187e-4 33e-4 158e-4 -6e-4 231e-4 -68e-4 221e-4 27e-4 -46e-4 -142e-4 -140e-4 -40e-4 -46e-4 121e-4 -270e-4 139e-4 107e-4 -70e-4 -161e-4 -227e-4 -214e-4 -131e-4 179e-4 88e-4 -75e-4 -1e-4 100e-4 -26e-4 -292e-4 -10e-4 -147e-4 -177e-4 141e-4 -12e-4 8e-4 128e-4 267e-4 -238e-4 -148e-4 -201e-4 -131e-4 230e-4 199e-4 143e-4 -187e-4 -242e-4 67e-4 25e-4 14e-4 -264e-4 13e-4 162e-4 1
-268e-4 52e-4 -9e-4 272e-4 -83e-4 -31e-4 -20e-4 -128e-4 -7e-4 223e-4 46e-4 268e-4 -209e-4 -264e-4 -169e-4 -166e-4 92e-4 30e-4 47e-4 182e-4 -129e-4 -1e-4 -273e-4 -29e-4 -282e-4 256e-4 282e-4 -277e-4 130e-4 252e-4 175e-4 -276e-4 221e-4 98e-4 -192e-4 -173e-4 288e-4 283e-4 -284e-4 92e-4 -209e-4 211e-4 -81e-4 62e-4 299e-4 -267e-4 119e-4 183e-4 255e-4 26e-4 -107e-4 -292e-4 -170e-4 183e-4 182e-4 -44e-4 142e-4 227e-4 -197e-4 126e-4 163e-4 264e-4 228e-4 2e-4 -205e-4 -247e-4 133e-4 -143e-4 59e-4 -98e-4 -216e-4 167e-4 70e-4 -187e-4 39e-4 -197e-4 -92e-4 25e-4 -138e-4 -136e-4 38e-4 -217e-4 -87e-4 0e-4 270e-4 297e-4 -233e-4 202e-4 278e-4 172e-4 212e-4 155e-4 95e-4 72e-4 235e-4 1
237e-4 186e-4 -122e-4 -155e-4 -300e-4 -121e-4 15e-4 -119e-4 -147e-4 -88e-4 -163e-4 -51e-4 168e-4 -159e-4 -214e-4 196e-4 218e-4 261e-4 98e-4 103e-4 134e-4 257e-4 216e-4 146e-4 181e-4 -14e-4 188e-4 -172e-4 -98e-4 87e-4 -264e-4 -20e-4 -157e-4 150e-4 -78e-4 -142e-4 99e-4 152e-4 -237e-4 55e-4 -69e-4 -141e-4 -8e-4 282e-4 201e-4 38e-4 -144e-4 -234e-4 102e-4 -226e-4 -225e-4 -300e-4 -270e-4 -224e-4 -211e-4 -166e-4 261e-4 -43e-4 -238e-4 -87e-4 141e-4 45e-4 -15e-4 63e-4 -95e-4 -138e-4 119e-4 -218e-4 62e-4 -182e-4 132e-4 161e-4 41e-4 214e-4 -196e-4 -290e-4 -243e-4 -149e-4 117e-4 -84e-4 -94e-4 -231e-4 -136e-4 166e-4 226e-4 -276e-4 34e-4 1e-4 17e-4 -143e-4 163e-4 -247e-4 -256e-4 -5e-4 -137e-4 -276e-4 1
23e-4 -276e-4 -149e-4 -42e-4 -191e-4 -61e-4 -38e-4 285e-4 206e-4 211e-4 -104e-4 -221e-4 -166e-4 -8e-4 -270e-4 -59e-4 -139e-4 -121e-4 -51e-4 171e-4 -190e-4 -297e-4 -100e-4 281e-4 74e-4 -126e-4 -24e-4 -203e-4 -218e-4 7e-4 -63e-4 85e-4 4e-4 258e-4 -162e-4 8e-4 -158e-4 4e-4 246e-4 -177e-4 6e-4 235e-4 -198e-4 -87e-4 150e-4 109e-4 -200e-4 -269e-4 104e-4 188e-4 -293e-4 0e-4 180e-4 180e-4 77e-4 -116e-4 -86e-4 188e-4 261e-4 -96e-4 231e-4 247e-4 -69e-4 -159e-4 143e-4 -97e-4 73e-4 203e-4 -67e-4 -251e-4 -49e-4 -183e-4 71e-4 -232e-4 -257e-4 -83e-4 142e-4 39e-4 116e-4 160e-4 152e-4 171e-4 159e-4 80e-4 -260e-4 -92e-4 -35e-4 -167e-4 230e-4 -190e-4 125e-4 -96e-4 35e-4 -195e-4 -295e-4 -72e-4 -97e-4 1
93e-4 -101e-4 10e-4 16e-4 83e-4 -62e-4 -272e-4 -45e-4 -16e-4 12e-4 -115e-4 -183e-4 -285e-4 56e-4 -142e-4 279e-4 98e-4 202e-4 166e-4 -185e-4 -69e-4 59e-4 -237e-4 -216e-4 -53e-4 -125e-4 -98e-4 137e-4 -157e-4 87e-4 110e-4 60e-4 -216e-4 -262e-4 260e-4 166e-4 287e-4 62e-4 -6e-4 81e-4 36e-4 83e-4 -289e-4 -183e-4 96e-4 8e-4 -21e-4 -241e-4 223e-4 191e-4 -17e-4 -247e-4 203e-4 25e-4 138e-4 166e-4 295e-4 275e-4 224e-4 -75e-4 -126e-4 223e-4 -258e-4 110e-4 -38e-4 -104e-4 22e-4 -94e-4 -186e-4 -129e-4 130e-4 131e-4 279e-4 -42e-4 -168e-4 -205e-4 -36e-4 -55e-4 -14e-4 284e-4 -112e-4 164e-4 135e-4 -283e-4 -152e-4 12e-4 222e-4 -159e-4 -155e-4 121e-4 -263e-4 178e-4 219e-4 207e-4 230e-4 -255e-4 96e-4 -192e-4 1
1e-4 123e-4 174e-4 -190e-4 245e-4 137e-4 120e-4 -273e-4 -32e-4 -237e-4 -2e-4 -35e-4 33e-4 218e-4 -271e-4 -157e-4 256e-4 -244e-4 -77e-4 23e-4 -201e-4 -133e-4 9e-4 122e-4 232e-4 -154e-4 -219e-4 236e-4 207e-4 233e-4 -236e-4 136e-4 74e-4 -147e-4 171e-4 115e-4 35e-4 -12e-4 210e-4 268e-4 -221e-4 242e-4 -162e-4 -282e-4 -210e-4 -90e-4 72e-4 191e-4 227e-4 -149e-4 -122e-4 -165e-4 134e-4 -254e-4 -224e-4 64e-4 19e-4 -43e-4 69e-4 78e-4 17e-4 116e-4 108e-4 187e-4 148e-4 77e-4 33e-4 122e-4 -145e-4 -165e-4 189e-4 -44e-4 -42e-4 137e-4 291e-4 182e-4 -251e-4 1e-4 243e-4 205e-4 52e-4 206e-4 -166e-4 157e-4 -152e-4 185e-4 -146e-4 -62e-4 41e-4 -229e-4 266e-4 276e-4 73e-4 -126e-4 130e-4 119e-4 11e-4 -24e-4 -74e-4 1
-290e-4 191e-4 66e-4 -218e-4 -31e-4 197e-4 102e-4 170e-4 -254e-4 137e-4 -41e-4 199e-4 242e-4 -147e-4 29e-4 -149e-4 -90e-4 90e-4 -176e-4 -187e-4 29e-4 -153e-4 180e-4 233e-4 159e-4 238e-4 -142e-4 205e-4 -141e-4 -238e-4 -107e-4 108e-4 42e-4 -36e-4 199e-4 -4e-4 -263e-4 146e-4 -218e-4 -81e-4 -273e-4 289e-4 27e-4 114e-4 -2e-4 -48e-4 7e-4 142e-4 58e-4 152e-4 32e-4 -16e-4 -177e-4 80e-4 -266e-4 -5e-4 -92e-4 -189e-4 -36e-4 -283e-4 -36e-4 42e-4 -187e-4 108e-4 171e-4 1e-4 259e-4 -14e-4 81e-4 -153e-4 204e-4 -241e-4 -194e-4 87e-4 155e-4 20e-4 -293e-4 177e-4 -60e-4 -161e-4 21e-4 -147e-4 -92e-4 196e-4 -125e-4 -12e-4 52e-4 -76e-4 -88e-4 -238e-4 165e-4 -18e-4 174e-4 172e-4 181e-4 73e-4 137e-4 133e-4 -231e-4 -70e-4 1
52e-4 -244e-4 32e-4 -194e-4 92e-4 258e-4 211e-4 38e-4 -155e-4 -93e-4 -230e-4 -26e-4 208e-4 198e-4 179e-4 26e-4 176e-4 256e-4 -218e-4 204e-4 -14e-4 259e-4 -184e-4 285e-4 -166e-4 126e-4 -205e-4 -152e-4 91e-4 -202e-4 133e-4 270e-4 -77e-4 -150e-4 -297e-4 273e-4 -185e-4 -197e-4 -217e-4 38e-4 -173e-4 296e-4 272e-4 83e-4 126e-4 104e-4 -224e-4 123e-4 161e-4 7e-4 146e-4 151e-4 107e-4 257e-4 -164e-4 168e-4 189e-4 96e-4 -192e-4 40e-4 -16e-4 -156e-4 -29e-4 -256e-4 -204e-4 -130e-4 -264e-4 -296e-4 34e-4 46e-4 -258e-4 -135e-4 131e-4 149e-4 -283e-4 141e-4 262e-4 279e-4 111e-4 -175e-4 104e-4 -242e-4 -272e-4 -161e-4 -55e-4 217e-4 197e-4 99e-4 21e-4 -169e-4 -5e-4 -158e-4 282e-4 279e-4 -157e-4 267e-4 -156e-4 -151e-4 -58e-4 -97e-4 -269e-4 1
-83e-4 201e-4 272e-4 168e-4 72e-4 180e-4 138e-4 243e-4 -300e-4 130e-4 -56e-4 88e-4 -27e-4 -273e-4 238e-4 31e-4 -189e-4 225e-4 -49e-4 138e-4 -37e-4 -168e-4 233e-4 179e-4 281e-4 260e-4 76e-4 -43e-4 -176e-4 -207e-4 58e-4 114e-4 152e-4 73e-4 131e-4 218e-4 149e-4 211e-4 85e-4 249e-4 -272e-4 -251e-4 199e-4 30e-4 -64e-4 -195e-4 -280e-4 58e-4 -222e-4 -117e-4 186e-4 -175e-4 -64e-4 -152e-4 170e-4 -223e-4 -129e-4 -15e-4 184e-4 73e-4 -109e-4 -62e-4 -256e-4 -1e-4 154e-4 256e-4 267e-4 164e-4 -12e-4 -49e-4 -289e-4 11e-4 181e-4 -148e-4 -97e-4 -99e-4 -115e-4 13e-4 -227e-4 -38e-4 -128e-4 101e-4 300e-4 9e-4 -115e-4 165e-4 107e-4 -205e-4 65e-4 65e-4 -64e-4 -298e-4 253e-4 -132e-4 165e-4 -172e-4 -11e-4 95e-4 -148e-4 44e-4 51e-4 -44e-4 1
-297e-4 -154e-4 -108e-4 -37e-4 -82e-4 -294e-4 -241e-4 -263e-4 170e-4 -9e-4 -73e-4 236e-4 -188e-4 -221e-4 -147e-4 -93e-4 -118e-4 -269e-4 146e-4 -140e-4 -125e-4 150e-4 28e-4 -247e-4 157e-4 214e-4 66e-4 -7e-4 292e-4 -170e-4 256e-4 234e-4 -247e-4 -51e-4 -184e-4 163e-4 203e-4 -65e-4 226e-4 24e-4 -186e-4 13e-4 -146e-4 -28e-4 129e-4 -29e-4 -183e-4 -282e-4 -296e-4 79e-4 213e-4 -112e-4 -242e-4 35e-4 -138e-4 -257e-4 -265e-4 -270e-4 -33e-4 -47e-4 -269e-4 -2e-4 193e-4 211e-4 45e-4 -209e-4 -96e-4 -121e-4 59e-4 -209e-4 78e-4 -153e-4 68e-4 -102e-4 172e-4 87e-4 158e-4 55e-4 -220e-4 -48e-4 -62e-4 -203e-4 -59e-4 -210e-4 19e-4 235e-4 78e-4 -217e-4 -176e-4 69e-4 -45e-4 269e-4 -10e-4 17e-4 -173e-4 -129e-4 116e-4 -84e-4 175e-4 -161e-4 -99e-4 -219e-4 144e-4 1
-226e-4 90e-4 -143e-4 284e-4 -51e-4 8e-4 -38e-4 223e-4 287e-4 190e-4 95e-4 -180e-4 -189e-4 68e-4 165e-4 193e-4 104e-4 -83e-4 300e-4 41e-4 -147e-4 -26e-4 32e-4 -100e-4 -254e-4 112e-4 -28e-4 29e-4 -190e-4 -165e-4 -92e-4 82e-4 181e-4 32e-4 277e-4 -256e-4 -244e-4 169e-4 -163e-4 165e-4 210e-4 221e-4 -82e-4 -16e-4 -37e-4 -141e-4 -10e-4 -179e-4 25e-4 -72e-4 49e-4 20e-4 -99e-4 -176e-4 125e-4 -84e-4 130e-4 -164e-4 224e-4 244e-4 -210e-4 97e-4 -271e-4 95e-4 -158e-4 103e-4 54e-4 228e-4 106e-4 -151e-4 -205e-4 235e-4 -64e-4 -96e-4 198e-4 184e-4 87e-4 25e-4 -42e-4 270e-4 -291e-4 241e-4 236e-4 -34e-4 -276e-4 90e-4 234e-4 102e-4 -152e-4 -126e-4 -35e-4 -199e-4 116e-4 -184e-4 189e-4 113e-4 -246e-4 199e-4 -217e-4 277e-4 -219e-4 -73e-4 45e-4 95e-4 1
51e-4 64e-4 -44e-4 -53e-4 119e-4 -160e-4 -74e-4 110e-4 -253e-4 -48e-4 -108e-4 281e-4 -149e-4 280e-4 47e-4 -109e-4 -189e-4 -87e-4 130e-4 -247e-4 225e-4 40e-4 249e-4 70e-4 57e-4 147e-4 -67e-4 58e-4 89e-4 -227e-4 -70e-4 179e-4 -169e-4 65e-4 77e-4 -206e-4 174e-4 227e-4 128e-4 86e-4 -31e-4 -225e-4 168e-4 178e-4 -148e-4 -31e-4 -286e-4 240e-4 71e-4 133e-4 -58e-4 59e-4 176e-4 39e-4 151e-4 232e-4 -289e-4 -152e-4 -54e-4 -199e-4 -70e-4 -21e-4 73e-4 -71e-4 278e-4 -112e-4 155e-4 66e-4 76e-4 -261e-4 -114e-4 98e-4 244e-4 61e-4 55e-4 265e-4 284e-4 118e-4 9e-4 221e-4 -34e-4 169e-4 -216e-4 -246e-4 -194e-4 270e-4 -25e-4 17e-4 -83e-4 137e-4 270e-4 299e-4 -96e-4 -49e-4 -15e-4 -206e-4 127e-4 101e-4 218e-4 -6e-4 -1e-4 197e-4 -206e-4 122e-4 -71e-4 1
-96e-4 193e-4 -176e-4 227e-4 67e-4 282e-4 256e-4 -215e-4 -268e-4 -217e-4 30e-4 -50e-4 153e-4 -208e-4 -103e-4 -267e-4 151e-4 -165e-4 -213e-4 182e-4 -234e-4 -249e-4 -153e-4 206e-4 -172e-4 206e-4 146e-4 190e-4 1e-4 -289e-4 -44e-4 257e-4 -179e-4 -207e-4 246e-4 272e-4 74e-4 -266e-4 -62e-4 252e-4 273e-4 -145e-4 -278e-4 90e-4 -258e-4 -165e-4 41e-4 92e-4 268e-4 -226e-4 161e-4 15e-4 35e-4 -89e-4 137e-4 195e-4 -235e-4 89e-4 -42e-4 -296e-4 -193e-4 9e-4 -75e-4 280e-4 291e-4 87e-4 -287e-4 100e-4 -223e-4 -208e-4 -51e-4 -236e-4 129e-4 239e-4 157e-4 266e-4 18e-4 216e-4 -267e-4 -153e-4 205e-4 196e-4 76e-4 -147e-4 260e-4 -181e-4 -89e-4 -26e-4 255e-4 -286e-4 208e-4 163e-4 -153e-4 -149e-4 23e-4 109e-4 152e-4 -21e-4 169e-4 79e-4 106e-4 289e-4 -215e-4 -278e-4 -80e-4 262e-4 1
-72e-4 -48e-4 55e-4 143e-4 270e-4 -202e-4 -216e-4 -271e-4 -61e-4 39e-4 -55e-4 -95e-4 241e-4 -133e-4 262e-4 -214e-4 222e-4 -135e-4 -238e-4 7e-4 -44e-4 300e-4 41e-4 56e-4 133e-4 80e-4 -90e-4 -299e-4 295e-4 211e-4 -166e-4 -118e-4 90e-4 -298e-4 -114e-4 -283e-4 -29e-4 74e-4 -77e-4 116e-4 -107e-4 -51e-4 128e-4 300e-4 -93e-4 125e-4 284e-4 88e-4 -256e-4 -125e-4 298e-4 -299e-4 -88e-4 -198e-4 -242e-4 -2e-4 -150e-4 260e-4 102e-4 68e-4 -112e-4 -128e-4 -133e-4 224e-4 -150e-4 211e-4 -210e-4 158e-4 -113e-4 -6e-4 -27e-4 58e-4 153e-4 -52e-4 286e-4 -256e-4 -66e-4 -78e-4 -25e-4 -55e-4 140e-4 -14e-4 -60e-4 68e-4 201e-4 120e-4 -94e-4 169e-4 225e-4 242e-4 23e-4 -253e-4 -62e-4 -73e-4 252e-4 -142e-4 133e-4 -174e-4 257e-4 -225e-4 126e-4 136e-4 224e-4 90e-4 169e-4 -204e-4 -93e-4 1
-240e-4 100e-4 -87e-4 258e-4 -84e-4 142e-4 238e-4 222e-4 224e-4 182e-4 83e-4 -193e-4 85e-4 1e-4 220e-4 76e-4 20e-4 -120e-4 131e-4 255e-4 -48e-4 -106e-4 -224e-4 -68e-4 -213e-4 -40e-4 130e-4 -72e-4 204e-4 -38e-4 -266e-4 103e-4 52e-4 111e-4 175e-4 126e-4 -91e-4 -245e-4 -8e-4 -63e-4 -146e-4 -154e-4 44e-4 253e-4 3e-4 295e-4 162e-4 135e-4 8e-4 83e-4 20e-4 -35e-4 -68e-4 164e-4 103e-4 37e-4 -261e-4 292e-4 -85e-4 -203e-4 -161e-4 -47e-4 60e-4 -153e-4 212e-4 157e-4 108e-4 -44e-4 -288e-4 126e-4 23e-4 -154e-4 26e-4 -230e-4 -89e-4 95e-4 -85e-4 109e-4 222e-4 265e-4 -208e-4 179e-4 -84e-4 -185e-4 -159e-4 89e-4 -186e-4 95e-4 229e-4 -50e-4 178e-4 194e-4 256e-4 -217e-4 -135e-4 -295e-4 61e-4 -243e-4 278e-4 170e-4 -161e-4 211e-4 92e-4 -94e-4 -107e-4 -238e-4 48e-4 -99e-4 1
190e-4 -13e-4 -118e-4 261e-4 209e-4 217e-4 240e-4 127e-4 -251e-4 -142e-4 -104e-4 -290e-4 14e-4 128e-4 -227e-4 -112e-4 -276e-4 85e-4 -4e-4 222e-4 -149e-4 -8e-4 -159e-4 -126e-4 5e-4 220e-4 -61e-4 15e-4 159e-4 -84e-4 220e-4 -101e-4 -247e-4 -90e-4 85e-4 35e-4 64e-4 92e-4 -255e-4 104e-4 -210e-4 -139e-4 205e-4 -143e-4 60e-4 16e-4 -115e-4 -259e-4 193e-4 172e-4 64e-4 53e-4 55e-4 227e-4 252e-4 -78e-4 256e-4 -164e-4 -53e-4 124e-4 -236e-4 -55e-4 -37e-4 6e-4 247e-4 174e-4 42e-4 153e-4 -284e-4 203e-4 199e-4 -165e-4 -273e-4 135e-4 96e-4 -109e-4 -8e-4 274e-4 86e-4 -105e-4 108e-4 -274e-4 -51e-4 195e-4 48e-4 71e-4 155e-4 16e-4 -220e-4 -241e-4 231e-4 22e-4 -139e-4 -161e-4 -246e-4 70e-4 183e-4 -53e-4 -257e-4 -265e-4 -286e-4 188e-4 169e-4 178e-4 139e-4 -52e-4 115e-4 -120e-4 -194e-4 1
-52e-4 -9e-4 11e-4 -65e-4 -275e-4 -192e-4 -90e-4 139e-4 -8e-4 207e-4 -13e-4 13e-4 -188e-4 177e-4 -158e-4 -13e-4 20e-4 18e-4 252e-4 47e-4 -264e-4 4e-4 -99e-4 -39e-4 175e-4 214e-4 243e-4 -72e-4 -297e-4 20e-4 167e-4 -187e-4 -234e-4 136e-4 61e-4 -42e-4 -257e-4 -157e-4 216e-4 12e-4 83e-4 51e-4 108e-4 -117e-4 -247e-4 179e-4 34e-4 -133e-4 -66e-4 191e-4 -134e-4 136e-4 259e-4 107e-4 -188e-4 19e-4 -207e-4 170e-4 -134e-4 145e-4 202e-4 -157e-4 -236e-4 -269e-4 271e-4 246e-4 190e-4 284e-4 251e-4 -165e-4 -56e-4 -255e-4 250e-4 8e-4 123e-4 285e-4 174e-4 -37e-4 283e-4 57e-4 265e-4 41e-4 228e-4 74e-4 280e-4 -266e-4 -116e-4 137e-4 -73e-4 208e-4 80e-4 -41e-4 -52e-4 -233e-4 -35e-4 -1e-4 225e-4 -266e-4 0e-4 189e-4 193e-4 -133e-4 -206e-4 243e-4 260e-4 -97e-4 -249e-4 285e-4 295e-4 235e-4 1
47e-4 -8e-4 -233e-4 268e-4 -69e-4 -127e-4 -152e-4 143e-4 21e-4 -96e-4 176e-4 -111e-4 -300e-4 -93e-4 -249e-4 -283e-4 -222e-4 96e-4 70e-4 147e-4 -108e-4 -135e-4 -295e-4 136e-4 -268e-4 -49e-4 -237e-4 102e-4 -185e-4 78e-4 83e-4 265e-4 -164e-4 89e-4 235e-4 -204e-4 25e-4 201e-4 -297e-4 178e-4 -60e-4 113e-4 275e-4 -219e-4 143e-4 85e-4 -281e-4 52e-4 227e-4 0e-4 -63e-4 107e-4 208e-4 113e-4 78e-4 -249e-4 -237e-4 117e-4 138e-4 -140e-4 -152e-4 38e-4 -105e-4 -156e-4 203e-4 123e-4 21e-4 -294e-4 74e-4 81e-4 71e-4 -218e-4 92e-4 -166e-4 -263e-4 -156e-4 -250e-4 16e-4 -30e-4 40e-4 -259e-4 -219e-4 -170e-4 -160e-4 -55e-4 25e-4 -85e-4 -139e-4 154e-4 -97e-4 118e-4 81e-4 -166e-4 18e-4 -113e-4 171e-4 -275e-4 287e-4 -118e-4 -176e-4 -268e-4 -156e-4 124e-4 -2e-4 225e-4 -83e-4 -242e-4 -228e-4 237e-4 225e-4 253e-4 1
134e-4 -26e-4 181e-4 272e-4 151e-4 176e-4 293e-4 -217e-4 278e-4 51e-4 -192e-4 7e-4 -66e-4 -255e-4 -57e-4 -182e-4 -90e-4 -117e-4 102e-4 114e-4 -169e-4 278e-4 -64e-4 275e-4 -89e-4 199e-4 -143e-4 -181e-4 92e-4 155e-4 67e-4 -279e-4 192e-4 199e-4 -240e-4 -45e-4 -10e-4 -123e-4 218e-4 180e-4 -231e-4 25e-4 -212e-4 -33e-4 232e-4 9e-4 -168e-4 257e-4 -240e-4 22e-4 -219e-4 -150e-4 212e-4 -167e-4 -124e-4 -275e-4 247e-4 -300e-4 -238e-4 -230e-4 252e-4 69e-4 188e-4 -251e-4 237e-4 246e-4 -221e-4 170e-4 165e-4 280e-4 -282e-4 -18e-4 64e-4 159e-4 -218e-4 55e-4 -235e-4 -121e-4 -119e-4 287e-4 -296e-4 290e-4 104e-4 -102e-4 282e-4 -71e-4 -142e-4 198e-4 -175e-4 56e-4 236e-4 202e-4 -195e-4 253e-4 -119e-4 212e-4 16e-4 -201e-4 7e-4 -210e-4 -181e-4 285e-4 29e-4 250e-4 151e-4 289e-4 294e-4 -5e-4 150e-4 -5e-4 218e-4 149e-4 1
245e-4 172e-4 -147e-4 11e-4 296e-4 -24e-4 -221e-4 -8e-4 -266e-4 281e-4 105e-4 -167e-4 201e-4 296e-4 31e-4 -32e-4 -176e-4 291e-4 -4e-4 146e-4 -73e-4 -51e-4 99e-4 253e-4 298e-4 -226e-4 111e-4 -171e-4 -41e-4 -257e-4 -41e-4 -60e-4 47e-4 -218e-4 -36e-4 90e-4 -194e-4 -166e-4 -53e-4 197e-4 31e-4 173e-4 116e-4 -217e-4 222e-4 296e-4 179e-4 -264e-4 144e-4 -97e-4 103e-4 279e-4 284e-4 -34e-4 -169e-4 -164e-4 86e-4 -244e-4 -282e-4 -246e-4 151e-4 -297e-4 54e-4 227e-4 156e-4 34e-4 -110e-4 -86e-4 151e-4 -81e-4 -96e-4 98e-4 39e-4 153e-4 -15e-4 -20e-4 -135e-4 7e-4 -211e-4 260e-4 -228e-4 241e-4 191e-4 284e-4 257e-4 -51e-4 -203e-4 211e-4 -178e-4 160e-4 217e-4 258e-4 -130e-4 -185e-4 32e-4 234e-4 86e-4 295e-4 -71e-4 233e-4 -202e-4 161e-4 -66e-4 -186e-4 -211e-4 187e-4 -43e-4 290e-4 226e-4 9e-4 -280e-4 41e-4 93e-4 1
-51e-4 141e-4 -144e-4 213e-4 279e-4 159e-4 -231e-4 187e-4 -38e-4 119e-4 253e-4 290e-4 269e-4 -231e-4 -175e-4 93e-4 -179e-4 -27e-4 87e-4 -268e-4 -206e-4 257e-4 52e-4 -224e-4 101e-4 181e-4 190e-4 -140e-4 109e-4 -257e-4 -33e-4 107e-4 101e-4 94e-4 163e-4 -285e-4 -52e-4 250e-4 -167e-4 -225e-4 210e-4 113e-4 -86e-4 -191e-4 172e-4 -99e-4 113e-4 115e-4 145e-4 -274e-4 -13e-4 -278e-4 -256e-4 198e-4 128e-4 -167e-4 -120e-4 -107e-4 216e-4 85e-4 -10e-4 -219e-4 260e-4 -257e-4 123e-4 -151e-4 178e-4 -138e-4 4e-4 -260e-4 7e-4 299e-4 -1e-4 -268e-4 236e-4 35e-4 0e-4 -268e-4 199e-4 -212e-4 -133e-4 92e-4 204e-4 -30e-4 159e-4 -277e-4 130e-4 -265e-4 2e-4 -250e-4 55e-4 -96e-4 50e-4 -115e-4 -50e-4 -159e-4 -207e-4 -259e-4 -204e-4 -142e-4 14e-4 23e-4 204e-4 287e-4 185e-4 -279e-4 94e-4 291e-4 257e-4 88e-4 -60e-4 238e-4 -155e-4 263e-4 1
-193e-4 127e-4 266e-4 95e-4 -71e-4 270e-4 -292e-4 285e-4 275e-4 23e-4 119e-4 97e-4 271e-4 -77e-4 -165e-4 147e-4 -120e-4 -188e-4 281e-4 -185e-4 5e-4 -121e-4 60e-4 183e-4 209e-4 239e-4 -136e-4 -27e-4 -55e-4 -30e-4 -228e-4 221e-4 33e-4 -50e-4 269e-4 -76e-4 -31e-4 -135e-4 -166e-4 -242e-4 173e-4 65e-4 -168e-4 -46e-4 11e-4 -258e-4 134e-4 157e-4 204e-4 -246e-4 -123e-4 273e-4 87e-4 210e-4 20e-4 14e-4 -16e-4 -138e-4 66e-4 243e-4 77e-4 -206e-4 139e-4 -52e-4 72e-4 -204e-4 60e-4 -52e-4 -233e-4 75e-4 247e-4 18e-4 -256e-4 283e-4 62e-4 230e-4 -288e-4 94e-4 -202e-4 -298e-4 -298e-4 287e-4 -117e-4 173e-4 -189e-4 -79e-4 82e-4 -232e-4 224e-4 -159e-4 110e-4 -112e-4 148e-4 -203e-4 227e-4 -22e-4 190e-4 -114e-4 83e-4 -146e-4 -177e-4 -164e-4 -221e-4 105e-4 -135e-4 -114e-4 -71e-4 -6e-4 -191e-4 -250e-4 -78e-4 -294e-4 -80e-4 -288e-4 152e-4 1
-104e-4 85e-4 4e-4 -148e-4 47e-4 80e-4 87e-4 -190e-4 -102e-4 47e-4 -292e-4 132e-4 157e-4 -103e-4 -131e-4 -278e-4 213e-4 -31e-4 179e-4 -62e-4 -216e-4 -234e-4 -80e-4 -157e-4 -46e-4 -55e-4 258e-4 69e-4 233e-4 234e-4 -281e-4 285e-4 225e-4 -98e-4 160e-4 -268e-4 -199e-4 -122e-4 120e-4 -169e-4 197e-4 217e-4 -65e-4 -55e-4 -243e-4 80e-4 -127e-4 261e-4 -133e-4 141e-4 251e-4 -49e-4 -25e-4 54e-4 250e-4 -93e-4 2e-4 -58e-4 -196e-4 258e-4 -258e-4 37e-4 13e-4 269e-4 -118e-4 -172e-4 123e-4 25e-4 258e-4 -9e-4 -277e-4 246e-4 -47e-4 -271e-4 25e-4 188e-4 -249e-4 -91e-4 108e-4 -199e-4 150e-4 114e-4 205e-4 251e-4 264e-4 -93e-4 158e-4 -191e-4 -103e-4 -121e-4 -37e-4 -32e-4 -293e-4 -232e-4 95e-4 -282e-4 -105e-4 217e-4 40e-4 -20e-4 279e-4 -90e-4 189e-4 272e-4 -149e-4 163e-4 -258e-4 89e-4 222e-4 104e-4 111e-4 -244e-4 -239e-4 -4e-4 62e-4 -61e-4 1
-99e-4 170e-4 271e-4 181e-4 180e-4 -262e-4 260e-4 -105e-4 -180e-4 29e-4 6e-4 138e-4 -46e-4 -140e-4 -17e-4 -28e-4 262e-4 298e-4 83e-4 -191e-4 68e-4 135e-4 218e-4 134e-4 162e-4 190e-4 -72e-4 -200e-4 -119e-4 229e-4 162e-4 178e-4 -242e-4 -196e-4 -214e-4 110e-4 108e-4 -28e-4 -105e-4 203e-4 287e-4 66e-4 84e-4 252e-4 218e-4 -185e-4 -288e-4 -57e-4 200e-4 94e-4 -31e-4 -27e-4 -213e-4 -134e-4 103e-4 -200e-4 -248e-4 -83e-4 53e-4 -116e-4 -122e-4 -3e-4 277e-4 -182e-4 -61e-4 -285e-4 128e-4 -5e-4 -140e-4 -151e-4 293e-4 -164e-4 35e-4 261e-4 -106e-4 -175e-4 42e-4 205e-4 -94e-4 19e-4 -260e-4 -105e-4 -120e-4 38e-4 218e-4 -105e-4 -104e-4 133e-4 -187e-4 34e-4 296e-4 281e-4 -25e-4 -118e-4 -298e-4 215e-4 10e-4 91e-4 252e-4 95e-4 113e-4 -235e-4 24e-4 44e-4 -162e-4 -35e-4 -26e-4 151e-4 -137e-4 172e-4 -104e-4 92e-4 180e-4 -205e-4 152e-4 -176e-4 271e-4 1
-109e-4 -37e-4 16e-4 120e-4 1e-4 5e-4 -96e-4 65e-4 -167e-4 -80e-4 252e-4 -194e-4 141e-4 -79e-4 -32e-4 247e-4 247e-4 -58e-4 -165e-4 277e-4 -231e-4 45e-4 -247e-4 156e-4 -44e-4 -241e-4 -242e-4 -49e-4 -263e-4 62e-4 -205e-4 -127e-4 -116e-4 -104e-4 -108e-4 -256e-4 217e-4 229e-4 -289e-4 118e-4 205e-4 -239e-4 254e-4 -55e-4 234e-4 -54e-4 -190e-4 32e-4 136e-4 -120e-4 -268e-4 227e-4 95e-4 12e-4 62e-4 -269e-4 170e-4 49e-4 95e-4 148e-4 210e-4 184e-4 63e-4 -133e-4 147e-4 -238e-4 237e-4 36e-4 -35e-4 282e-4 -251e-4 -269e-4 93e-4 -143e-4 186e-4 -99e-4 99e-4 256e-4 178e-4 -118e-4 -69e-4 226e-4 -239e-4 -132e-4 121e-4 164e-4 296e-4 -299e-4 -98e-4 -253e-4 280e-4 106e-4 -225e-4 238e-4 111e-4 -295e-4 -156e-4 -70e-4 109e-4 47e-4 -87e-4 -196e-4 98e-4 24e-4 -267e-4 -222e-4 -94e-4 58e-4 60e-4 -257e-4 137e-4 13e-4 145e-4 0e-4 217e-4 -136e-4 -128e-4 226e-4 1
280e-4 -163e-4 -288e-4 283e-4 -300e-4 146e-4 -80e-4 -73e-4 149e-4 -202e-4 -293e-4 146e-4 -137e-4 262e-4 -6e-4 228e-4 173e-4 -110e-4 286e-4 100e-4 -104e-4 -3e-4 24e-4 -183e-4 -179e-4 275e-4 -179e-4 195e-4 -248e-4 268e-4 93e-4 64e-4 273e-4 -244e-4 -192e-4 175e-4 -27e-4 -241e-4 292e-4 35e-4 148e-4 -172e-4 18e-4 169e-4 -252e-4 -171e-4 -5e-4 244e-4 -184e-4 -175e-4 -217e-4 138e-4 140e-4 220e-4 -213e-4 133e-4 64e-4 273e-4 300e-4 -128e-4 289e-4 204e-4 211e-4 219e-4 124e-4 0e-4 173e-4 178e-4 -53e-4 -87e-4 250e-4 -103e-4 -165e-4 -237e-4 -17e-4 -286e-4 152e-4 159e-4 -121e-4 -87e-4 -4e-4 258e-4 9e-4 -152e-4 -213e-4 -112e-4 243e-4 -208e-4 -130e-4 -126e-4 117e-4 -128e-4 -82e-4 131e-4 -42e-4 47e-4 -143e-4 270e-4 -63e-4 124e-4 36e-4 -289e-4 -64e-4 -126e-4 -1e-4 -242e-4 -186e-4 -69e-4 -269e-4 136e-4 -296e-4 230e-4 -266e-4 -122e-4 -281e-4 250e-4 150e-4 133e-4 -150e-4 1
72e-4 110e-4 -70e-4 276e-4 207e-4 271e-4 -14e-4 -176e-4 214e-4 -5e-4 -276e-4 0e-4 238e-4 -237e-4 -7e-4 -244e-4 -206e-4 79e-4 64e-4 -183e-4 216e-4 161e-4 -19e-4 -265e-4 -244e-4 265e-4 -21e-4 46e-4 57e-4 -49e-4 -13e-4 201e-4 -30e-4 -231e-4 -66e-4 118e-4 89e-4 181e-4 -134e-4 122e-4 169e-4 144e-4 -74e-4 167e-4 225e-4 -217e-4 219e-4 104e-4 89e-4 -107e-4 -95e-4 -164e-4 -262e-4 -154e-4 167e-4 59e-4 60e-4 -204e-4 -41e-4 -54e-4 27e-4 17e-4 -282e-4 -39e-4 145e-4 165e-4 -29e-4 48e-4 -215e-4 -288e-4 -25e-4 135e-4 -142e-4 -64e-4 80e-4 94e-4 -295e-4 -59e-4 258e-4 -121e-4 -73e-4 -178e-4 -104e-4 -204e-4 -103e-4 -64e-4 -257e-4 123e-4 50e-4 -153e-4 -288e-4 177e-4 -79e-4 -238e-4 -265e-4 -198e-4 -264e-4 -108e-4 61e-4 -236e-4 85e-4 285e-4 -78e-4 26e-4 100e-4 -2e-4 -125e-4 -1e-4 16e-4 -15e-4 296e-4 71e-4 -67e-4 -75e-4 -178e-4 86e-4 -155e-4 68e-4 -10e-4 60e-4 1
239e-4 64e-4 -247e-4 236e-4 -242e-4 -208e-4 144e-4 47e-4 238e-4 65e-4 253e-4 -54e-4 12e-4 231e-4 -8e-4 95e-4 229e-4 258e-4 30e-4 -130e-4 -148e-4 249e-4 -198e-4 -145e-4 -73e-4 9e-4 145e-4 132e-4 -31e-4 215e-4 74e-4 16e-4 153e-4 158e-4 -243e-4 165e-4 273e-4 120e-4 -300e-4 291e-4 -174e-4 5e-4 213e-4 -115e-4 -226e-4 -185e-4 -56e-4 71e-4 158e-4 75e-4 -4e-4 -147e-4 -16e-4 -196e-4 -168e-4 200e-4 39e-4 260e-4 -63e-4 60e-4 -262e-4 -243e-4 -180e-4 -112e-4 208e-4 165e-4 220e-4 -205e-4 115e-4 -238e-4 287e-4 -147e-4 -226e-4 11e-4 -289e-4 169e-4 -52e-4 -64e-4 -79e-4 -167e-4 267e-4 294e-4 115e-4 -165e-4 295e-4 -148e-4 -140e-4 62e-4 -243e-4 80e-4 -270e-4 208e-4 162e-4 -206e-4 -265e-4 158e-4 -160e-4 91e-4 -28e-4 -239e-4 -262e-4 237e-4 -262e-4 -112e-4 -73e-4 -12e-4 239e-4 -179e-4 289e-4 12e-4 -111e-4 -264e-4 -191e-4 189e-4 -148e-4 -40e-4 -182e-4 268e-4 -214e-4 36e-4 -165e-4 1
-64e-4 -68e-4 44e-4 150e-4 56e-4 279e-4 -289e-4 281e-4 -233e-4 -21e-4 284e-4 263e-4 -111e-4 -286e-4 259e-4 78e-4 1e-4 272e-4 -126e-4 -289e-4 202e-4 264e-4 -129e-4 71e-4 290e-4 216e-4 74e-4 265e-4 139e-4 211e-4 183e-4 52e-4 118e-4 -200e-4 -223e-4 -199e-4 -66e-4 32e-4 -89e-4 -262e-4 -239e-4 60e-4 -74e-4 127e-4 85e-4 -248e-4 -248e-4 142e-4 -16e-4 293e-4 83e-4 -226e-4 -195e-4 36e-4 -117e-4 56e-4 97e-4 178e-4 -138e-4 -121e-4 129e-4 183e-4 -107e-4 -273e-4 212e-4 -137e-4 -98e-4 -113e-4 -218e-4 -274e-4 -209e-4 -105e-4 163e-4 -37e-4 -238e-4 108e-4 -24e-4 131e-4 -58e-4 162e-4 -173e-4 -229e-4 -83e-4 -88e-4 -78e-4 -269e-4 -121e-4 121e-4 200e-4 150e-4 39e-4 -118e-4 -104e-4 130e-4 -205e-4 90e-4 72e-4 70e-4 -212e-4 229e-4 170e-4 242e-4 271e-4 -293e-4 -100e-4 -15e-4 65e-4 67e-4 -272e-4 -108e-4 -49e-4 135e-4 32e-4 77e-4 151e-4 173e-4 -187e-4 265e-4 -264e-4 -86e-4 50e-4 -221e-4 1
141e-4 -42e-4 -51e-4 -241e-4 18e-4 -204e-4 18e-4 277e-4 -149e-4 140e-4 69e-4 229e-4 -215e-4 13e-4 -227e-4 153e-4 189e-4 -133e-4 -55e-4 286e-4 -299e-4 246e-4 -270e-4 -97e-4 -85e-4 35e-4 -207e-4 296e-4 99e-4 120e-4 221e-4 87e-4 283e-4 50e-4 87e-4 148e-4 -12e-4 226e-4 65e-4 -106e-4 -157e-4 251e-4 5e-4 255e-4 -203e-4 199e-4 58e-4 106e-4 -111e-4 -267e-4 -214e-4 204e-4 -239e-4 102e-4 -142e-4 294e-4 -160e-4 -113e-4 225e-4 -230e-4 102e-4 272e-4 -103e-4 233e-4 101e-4 63e-4 124e-4 -122e-4 116e-4 -19e-4 -61e-4 83e-4 232e-4 -292e-4 -1e-4 -6e-4 213e-4 -26e-4 -151e-4 -90e-4 176e-4 -261e-4 -23e-4 -183e-4 -211e-4 -248e-4 -232e-4 209e-4 -162e-4 198e-4 173e-4 98e-4 -69e-4 -246e-4 125e-4 -127e-4 -247e-4 -3e-4 165e-4 -255e-4 -141e-4 215e-4 -105e-4 -87e-4 -135e-4 -82e-4 -171e-4 -281e-4 84e-4 -283e-4 114e-4 76e-4 69e-4 41e-4 -146e-4 29e-4 30e-4 244e-4 47e-4 -240e-4 31e-4 164e-4 -134e-4 1
-205e-4 -285e-4 -273e-4 199e-4 -194e-4 -108e-4 99e-4 239e-4 121e-4 -188e-4 -32e-4 228e-4 146e-4 -256e-4 170e-4 -79e-4 -256e-4 265e-4 -298e-4 0e-4 130e-4 -235e-4 42e-4 53e-4 299e-4 111e-4 -237e-4 -25e-4 -166e-4 -91e-4 -287e-4 -136e-4 157e-4 -246e-4 280e-4 121e-4 -189e-4 264e-4 -267e-4 241e-4 -128e-4 171e-4 -234e-4 -289e-4 261e-4 -292e-4 -156e-4 -69e-4 -298e-4 244e-4 -268e-4 222e-4 -60e-4 145e-4 -190e-4 198e-4 81e-4 41e-4 -133e-4 -83e-4 -50e-4 -215e-4 -78e-4 -131e-4 8e-4 -206e-4 -220e-4 -87e-4 -168e-4 -223e-4 160e-4 -36e-4 69e-4 -47e-4 -156e-4 -124e-4 298e-4 -56e-4 134e-4 -224e-4 80e-4 241e-4 246e-4 -123e-4 -239e-4 253e-4 -256e-4 -15e-4 -294e-4 270e-4 299e-4 188e-4 126e-4 -104e-4 -185e-4 61e-4 43e-4 212e-4 215e-4 -36e-4 -132e-4 292e-4 -9e-4 3e-4 199e-4 221e-4 31e-4 216e-4 138e-4 -187e-4 -251e-4 -234e-4 -235e-4 19e-4 131e-4 95e-4 81e-4 36e-4 290e-4 -209e-4 -150e-4 270e-4 280e-4 151e-4 1
216e-4 127e-4 -70e-4 267e-4 -41e-4 124e-4 44e-4 19e-4 -123e-4 -258e-4 -185e-4 -198e-4 148e-4 -176e-4 186e-4 57e-4 -18e-4 -178e-4 21e-4 91e-4 -176e-4 -132e-4 232e-4 246e-4 159e-4 217e-4 -210e-4 210e-4 50e-4 277e-4 -173e-4 29e-4 -200e-4 -199e-4 264e-4 -51e-4 207e-4 -52e-4 197e-4 45e-4 -255e-4 -130e-4 -237e-4 -285e-4 138e-4 39e-4 12e-4 267e-4 -49e-4 63e-4 -151e-4 -228e-4 -108e-4 -265e-4 -120e-4 66e-4 146e-4 -31e-4 -85e-4 -136e-4 -86e-4 115e-4 239e-4 -111e-4 -121e-4 -56e-4 175e-4 -154e-4 -12e-4 277e-4 31e-4 -136e-4 27e-4 255e-4 287e-4 -12e-4 -54e-4 -101e-4 -130e-4 -12e-4 -268e-4 -155e-4 -167e-4 -274e-4 146e-4 -247e-4 58e-4 159e-4 -152e-4 138e-4 -79e-4 -140e-4 257e-4 66e-4 -122e-4 -230e-4 -32e-4 80e-4 43e-4 -251e-4 230e-4 12e-4 -141e-4 192e-4 -247e-4 176e-4 127e-4 -211e-4 -282e-4 -292e-4 -256e-4 -284e-4 -271e-4 -80e-4 78e-4 -92e-4 161e-4 -255e-4 -250e-4 -74e-4 5e-4 -95e-4 272e-4 -117e-4 -103e-4 1
286e-4 -97e-4 80e-4 244e-4 -80e-4 -162e-4 281e-4 -198e-4 21e-4 -136e-4 258e-4 175e-4 211e-4 -277e-4 255e-4 189e-4 -231e-4 -287e-4 165e-4 27e-4 286e-4 67e-4 54e-4 121e-4 -154e-4 -173e-4 -189e-4 173e-4 33e-4 -130e-4 -229e-4 94e-4 -279e-4 216e-4 154e-4 -300e-4 -162e-4 3e-4 -13e-4 11e-4 -239e-4 187e-4 186e-4 -238e-4 281e-4 -148e-4 -300e-4 209e-4 121e-4 -263e-4 -51e-4 -181e-4 97e-4 250e-4 236e-4 -272e-4 296e-4 15e-4 -294e-4 -277e-4 -54e-4 243e-4 94e-4 -15e-4 72e-4 -295e-4 -82e-4 139e-4 -82e-4 163e-4 214e-4 -250e-4 -168e-4 254e-4 -24e-4 -266e-4 -201e-4 105e-4 -203e-4 -251e-4 206e-4 201e-4 -147e-4 -186e-4 200e-4 -44e-4 -114e-4 -239e-4 -190e-4 245e-4 175e-4 -227e-4 -113e-4 45e-4 177e-4 247e-4 -140e-4 199e-4 83e-4 -37e-4 4e-4 195e-4 -124e-4 9e-4 235e-4 -271e-4 -120e-4 -51e-4 -193e-4 98e-4 -222e-4 -176e-4 2e-4 -199e-4 -41e-4 -74e-4 -123e-4 70e-4 -191e-4 160e-4 -199e-4 30e-4 232e-4 259e-4 -233e-4 157e-4 1
296e-4 144e-4 -211e-4 238e-4 -186e-4 179e-4 183e-4 -38e-4 90e-4 176e-4 184e-4 88e-4 92e-4 -201e-4 85e-4 41e-4 -290e-4 -230e-4 -123e-4 204e-4 140e-4 -270e-4 -213e-4 97e-4 219e-4 38e-4 -260e-4 -273e-4 216e-4 -300e-4 161e-4 242e-4 -121e-4 163e-4 9e-4 116e-4 -221e-4 218e-4 -91e-4 137e-4 25e-4 203e-4 139e-4 100e-4 -269e-4 283e-4 241e-4 271e-4 -196e-4 -125e-4 114e-4 258e-4 -142e-4 -40e-4 -80e-4 206e-4 -160e-4 51e-4 261e-4 -195e-4 -139e-4 204e-4 -281e-4 18e-4 -262e-4 259e-4 -201e-4 -25e-4 204e-4 -140e-4 120e-4 -43e-4 60e-4 1e-4 31e-4 -41e-4 -110e-4 236e-4 -81e-4 252e-4 -189e-4 -140e-4 -42e-4 -177e-4 -93e-4 -255e-4 -160e-4 233e-4 296e-4 164e-4 269e-4 -183e-4 252e-4 272e-4 -47e-4 -119e-4 127e-4 131e-4 -131e-4 -260e-4 36e-4 -288e-4 28e-4 -126e-4 -149e-4 77e-4 -48e-4 296e-4 -257e-4 128e-4 -140e-4 34e-4 300e-4 -81e-4 -51e-4 192e-4 -12e-4 -24e-4 299e-4 231e-4 217e-4 281e-4 213e-4 193e-4 -71e-4 -135e-4 -233e-4 1
279e-4 -45e-4 165e-4 -158e-4 85e-4 -128e-4 -279e-4 -204e-4 -242e-4 -266e-4 274e-4 -244e-4 210e-4 175e-4 -276e-4 204e-4 -32e-4 -10e-4 -18e-4 90e-4 190e-4 -179e-4 -211e-4 18e-4 86e-4 145e-4 -99e-4 -60e-4 239e-4 -143e-4 -230e-4 -4e-4 -89e-4 -197e-4 58e-4 -25e-4 -160e-4 -74e-4 66e-4 59e-4 -137e-4 -194e-4 -193e-4 -99e-4 10e-4 -59e-4 -233e-4 -258e-4 40e-4 86e-4 -82e-4 73e-4 -222e-4 170e-4 178e-4 39e-4 -1e-4 40e-4 234e-4 -281e-4 222e-4 -212e-4 -169e-4 -131e-4 -280e-4 -273e-4 -47e-4 -91e-4 142e-4 17e-4 -111e-4 -191e-4 84e-4 238e-4 237e-4 -291e-4 -99e-4 -232e-4 -77e-4 -137e-4 20e-4 -92e-4 24e-4 -66e-4 -32e-4 55e-4 101e-4 25e-4 -250e-4 166e-4 -96e-4 -188e-4 172e-4 -141e-4 99e-4 86e-4 -88e-4 21e-4 47e-4 -57e-4 207e-4 178e-4 108e-4 -296e-4 177e-4 60e-4 192e-4 45e-4 -244e-4 153e-4 101e-4 293e-4 187e-4 199e-4 -6e-4 -239e-4 214e-4 173e-4 -63e-4 -205e-4 9e-4 -134e-4 161e-4 -84e-4 -27e-4 -134e-4 254e-4 9e-4 1
101e-4 -294e-4 -108e-4 278e-4 191e-4 -286e-4 -1e-4 -29e-4 267e-4 -35e-4 -222e-4 99e-4 -253e-4 283e-4 265e-4 -261e-4 -100e-4 184e-4 -79e-4 104e-4 31e-4 6e-4 198e-4 224e-4 -38e-4 -31e-4 -136e-4 105e-4 113e-4 211e-4 270e-4 -69e-4 -59e-4 116e-4 157e-4 -224e-4 96e-4 -243e-4 -299e-4 -106e-4 60e-4 -99e-4 -192e-4 -262e-4 183e-4 -105e-4 -245e-4 -118e-4 23e-4 -257e-4 217e-4 -39e-4 -89e-4 -105e-4 117e-4 239e-4 -234e-4 287e-4 -117e-4 -39e-4 -254e-4 -152e-4 -286e-4 -240e-4 267e-4 -80e-4 -121e-4 35e-4 -157e-4 -124e-4 113e-4 293e-4 -299e-4 -298e-4 294e-4 41e-4 218e-4 -273e-4 -80e-4 -219e-4 193e-4 175e-4 -225e-4 -126e-4 -24e-4 231e-4 -282e-4 123e-4 -2e-4 297e-4 273e-4 298e-4 -95e-4 -115e-4 27e-4 -200e-4 288e-4 -2e-4 10e-4 -95e-4 278e-4 231e-4 -186e-4 -288e-4 -13e-4 -88e-4 -79e-4 -60e-4 255e-4 -97e-4 210e-4 25e-4 108e-4 193e-4 -193e-4 80e-4 -224e-4 176e-4 -42e-4 187e-4 -239e-4 -280e-4 40e-4 189e-4 -290e-4 -48e-4 263e-4 -172e-4 -250e-4 1
104e-4 -202e-4 -63e-4 -246e-4 7e-4 78e-4 -195e-4 -202e-4 -18e-4 -13e-4 -144e-4 -59e-4 251e-4 -141e-4 188e-4 -243e-4 121e-4 150e-4 -270e-4 -288e-4 39e-4 144e-4 5e-4 199e-4 -248e-4 151e-4 25e-4 135e-4 -274e-4 -128e-4 -13e-4 71e-4 -54e-4 -231e-4 -152e-4 27e-4 104e-4 254e-4 254e-4 298e-4 16e-4 243e-4 30e-4 75e-4 199e-4 -156e-4 -86e-4 126e-4 -80e-4 -194e-4 -217e-4 -125e-4 -285e-4 -279e-4 -216e-4 165e-4 240e-4 283e-4 -225e-4 -110e-4 67e-4 239e-4 269e-4 -123e-4 -113e-4 126e-4 -223e-4 173e-4 -189e-4 -298e-4 193e-4 73e-4 113e-4 -153e-4 297e-4 72e-4 -158e-4 -58e-4 98e-4 34e-4 -107e-4 243e-4 246e-4 -198e-4 16e-4 150e-4 -89e-4 293e-4 164e-4 -145e-4 -38e-4 -246e-4 -133e-4 -99e-4 202e-4 252e-4 -99e-4 -257e-4 109e-4 52e-4 189e-4 219e-4 125e-4 -74e-4 -101e-4 -218e-4 -285e-4 -141e-4 206e-4 -80e-4 208e-4 -25e-4 103e-4 -174e-4 217e-4 -229e-4 -200e-4 55e-4 -128e-4 -97e-4 137e-4 17e-4 119e-4 -37e-4 232e-4 -49e-4 86e-4 117e-4 -266e-4 -260e-4 1
-103e-4 81e-4 115e-4 29e-4 119e-4 -17e-4 162e-4 101e-4 -121e-4 -169e-4 140e-4 57e-4 74e-4 292e-4 82e-4 212e-4 145e-4 -265e-4 76e-4 -174e-4 42e-4 -246e-4 -83e-4 66e-4 -117e-4 269e-4 297e-4 -7e-4 211e-4 273e-4 -122e-4 133e-4 77e-4 80e-4 -269e-4 -130e-4 -113e-4 67e-4 181e-4 156e-4 253e-4 -104e-4 -175e-4 28e-4 -284e-4 138e-4 -73e-4 149e-4 16e-4 130e-4 -18e-4 -219e-4 269e-4 -97e-4 163e-4 -186e-4 -261e-4 -296e-4 245e-4 286e-4 -71e-4 -55e-4 -268e-4 210e-4 39e-4 -91e-4 -105e-4 -187e-4 -271e-4 6e-4 -13e-4 -204e-4 -164e-4 79e-4 160e-4 133e-4 37e-4 -237e-4 220e-4 11e-4 -215e-4 174e-4 -73e-4 -137e-4 279e-4 292e-4 300e-4 -86e-4 236e-4 -1e-4 287e-4 181e-4 -7e-4 -13e-4 -199e-4 264e-4 -41e-4 -135e-4 -119e-4 238e-4 -130e-4 139e-4 9e-4 106e-4 107e-4 -63e-4 -129e-4 121e-4 -125e-4 275e-4 255e-4 38e-4 -51e-4 -78e-4 -148e-4 -6e-4 -224e-4 -223e-4 -55e-4 -182e-4 12e-4 -290e-4 -165e-4 115e-4 105e-4 -243e-4 -173e-4 -247e-4 -166e-4 176e-4 104e-4 1
-1e-4 -56e-4 -138e-4 181e-4 -61e-4 298e-4 -70e-4 -43e-4 236e-4 127e-4 171e-4 293e-4 276e-4 -12e-4 -165e-4 225e-4 -168e-4 -267e-4 -167e-4 245e-4 -143e-4 298e-4 -291e-4 230e-4 -42e-4 259e-4 261e-4 -122e-4 -265e-4 55e-4 192e-4 258e-4 -110e-4 -63e-4 33e-4 -112e-4 -84e-4 -124e-4 279e-4 204e-4 -47e-4 -172e-4 -87e-4 -253e-4 226e-4 42e-4 -48e-4 114e-4 168e-4 -29e-4 -114e-4 -181e-4 -255e-4 -211e-4 -263e-4 -7e-4 210e-4 -249e-4 -177e-4 19e-4 79e-4 54e-4 -56e-4 -84e-4 -38e-4 -106e-4 -134e-4 47e-4 -15e-4 30e-4 71e-4 -263e-4 -221e-4 -82e-4 -123e-4 103e-4 168e-4 -86e-4 -288e-4 174e-4 106e-4 87e-4 56e-4 79e-4 204e-4 -292e-4 -42e-4 -221e-4 -241e-4 114e-4 116e-4 82e-4 110e-4 -111e-4 11e-4 -100e-4 -209e-4 11e-4 -270e-4 134e-4 -261e-4 168e-4 -295e-4 113e-4 -93e-4 258e-4 187e-4 -38e-4 -276e-4 -86e-4 -72e-4 -158e-4 39e-4 -55e-4 -31e-4 39e-4 -264e-4 94e-4 -4e-4 -283e-4 179e-4 -274e-4 135e-4 -284e-4 -189e-4 -123e-4 -46e-4 -281e-4 114e-4 155e-4 -143e-4 -222e-4 1
-81e-4 -105e-4 126e-4 276e-4 289e-4 66e-4 76e-4 -236e-4 -75e-4 -99e-4 -204e-4 -170e-4 -17e-4 55e-4 35e-4 134e-4 -30e-4 122e-4 63e-4 -67e-4 -224e-4 165e-4 -76e-4 -17e-4 -290e-4 221e-4 26e-4 -107e-4 67e-4 287e-4 11e-4 83e-4 -99e-4 59e-4 30e-4 266e-4 261e-4 -26e-4 116e-4 -209e-4 86e-4 -105e-4 159e-4 291e-4 -99e-4 -79e-4 33e-4 190e-4 149e-4 -295e-4 -251e-4 6e-4 -171e-4 222e-4 98e-4 -228e-4 0e-4 267e-4 295e-4 -169e-4 30e-4 29e-4 95e-4 187e-4 277e-4 -151e-4 -37e-4 -75e-4 -48e-4 86e-4 283e-4 77e-4 248e-4 -249e-4 8e-4 174e-4 217e-4 52e-4 -295e-4 -148e-4 187e-4 210e-4 -281e-4 -267e-4 100e-4 146e-4 -190e-4 -91e-4 135e-4 80e-4 141e-4 161e-4 93e-4 135e-4 -236e-4 211e-4 -114e-4 225e-4 -81e-4 -110e-4 -198e-4 134e-4 69e-4 -75e-4 -116e-4 94e-4 297e-4 63e-4 78e-4 -156e-4 250e-4 -137e-4 -61e-4 -38e-4 263e-4 -47e-4 -227e-4 -219e-4 -93e-4 276e-4 147e-4 203e-4 -261e-4 29e-4 -75e-4 -224e-4 139e-4 -214e-4 26e-4 -114e-4 189e-4 -59e-4 62e-4 1
286e-4 -97e-4 -10e-4 -129e-4 163e-4 -185e-4 -272e-4 -196e-4 -41e-4 246e-4 12e-4 -195e-4 -10e-4 -93e-4 173e-4 -70e-4 -271e-4 125e-4 -225e-4 48e-4 176e-4 162e-4 162e-4 272e-4 -72e-4 142e-4 -18e-4 88e-4 -211e-4 288e-4 108e-4 106e-4 -198e-4 -194e-4 73e-4 61e-4 59e-4 105e-4 188e-4 198e-4 -90e-4 -80e-4 -156e-4 -89e-4 -182e-4 -286e-4 287e-4 -112e-4 198e-4 51e-4 -43e-4 18e-4 -209e-4 -85e-4 261e-4 -156e-4 -42e-4 -56e-4 -202e-4 282e-4 6e-4 235e-4 126e-4 29e-4 292e-4 268e-4 65e-4 -142e-4 236e-4 170e-4 217e-4 -67e-4 20e-4 -88e-4 267e-4 36e-4 -169e-4 256e-4 -160e-4 104e-4 -12e-4 -263e-4 -270e-4 -265e-4 116e-4 75e-4 -257e-4 213e-4 172e-4 292e-4 166e-4 216e-4 3e-4 256e-4 108e-4 113e-4 38e-4 -41e-4 198e-4 -219e-4 -280e-4 -147e-4 23e-4 -234e-4 68e-4 -245e-4 -238e-4 92e-4 29e-4 -79e-4 -158e-4 138e-4 -61e-4 -10e-4 48e-4 -296e-4 -70e-4 -83e-4 -29e-4 114e-4 7e-4 181e-4 115e-4 199e-4 177e-4 -30e-4 -283e-4 177e-4 159e-4 165e-4 240e-4 136e-4 -77e-4 74e-4 1
147e-4 -126e-4 -122e-4 279e-4 168e-4 265e-4 62e-4 232e-4 -277e-4 -80e-4 -187e-4 82e-4 -259e-4 159e-4 -234e-4 33e-4 -201e-4 -207e-4 231e-4 74e-4 -66e-4 -208e-4 40e-4 -168e-4 -51e-4 59e-4 -60e-4 -27e-4 -49e-4 221e-4 100e-4 294e-4 -263e-4 -286e-4 -34e-4 -14e-4 210e-4 -181e-4 198e-4 121e-4 -14e-4 -201e-4 -237e-4 52e-4 199e-4 76e-4 249e-4 -30e-4 -95e-4 138e-4 91e-4 -127e-4 280e-4 77e-4 -229e-4 275e-4 155e-4 -12e-4 181e-4 77e-4 -94e-4 37e-4 93e-4 77e-4 -126e-4 155e-4 70e-4 -44e-4 258e-4 -170e-4 -74e-4 -137e-4 40e-4 -298e-4 -173e-4 -158e-4 -95e-4 -166e-4 272e-4 218e-4 -249e-4 91e-4 -157e-4 -168e-4 47e-4 183e-4 175e-4 -202e-4 -284e-4 98e-4 -151e-4 88e-4 -212e-4 -164e-4 -213e-4 221e-4 -34e-4 3e-4 -146e-4 288e-4 41e-4 -198e-4 292e-4 153e-4 -213e-4 221e-4 -288e-4 -103e-4 237e-4 68e-4 149e-4 -183e-4 -107e-4 -283e-4 300e-4 -275e-4 269e-4 -194e-4 12e-4 -279e-4 126e-4 263e-4 -124e-4 253e-4 -33e-4 -120e-4 -253e-4 -277e-4 277e-4 -107e-4 -108e-4 -123e-4 -177e-4 68e-4 -251e-4 1
16e-4 -187e-4 -129e-4 -79e-4 -300e-4 -249e-4 -61e-4 -125e-4 131e-4 284e-4 -61e-4 -156e-4 -295e-4 223e-4 178e-4 203e-4 -268e-4 -149e-4 210e-4 -39e-4 175e-4 274e-4 64e-4 46e-4 174e-4 126e-4 -59e-4 82e-4 177e-4 190e-4 206e-4 -294e-4 -108e-4 40e-4 -104e-4 -198e-4 42e-4 177e-4 -254e-4 -109e-4 -33e-4 260e-4 -52e-4 158e-4 142e-4 -169e-4 -124e-4 -260e-4 222e-4 283e-4 20e-4 194e-4 5e-4 265e-4 -40e-4 -16e-4 241e-4 212e-4 85e-4 -50e-4 234e-4 -71e-4 51e-4 15e-4 -17e-4 284e-4 26e-4 290e-4 89e-4 -33e-4 -52e-4 -215e-4 207e-4 -131e-4 81e-4 263e-4 289e-4 -137e-4 253e-4 -217e-4 152e-4 188e-4 72e-4 25e-4 -224e-4 249e-4 230e-4 -79e-4 -73e-4 -151e-4 63e-4 51e-4 253e-4 228e-4 224e-4 258e-4 -125e-4 -131e-4 -104e-4 300e-4 -91e-4 -89e-4 253e-4 -268e-4 281e-4 124e-4 -108e-4 170e-4 120e-4 38e-4 -271e-4 23e-4 -117e-4 -171e-4 -64e-4 128e-4 267e-4 198e-4 -123e-4 221e-4 -179e-4 -173e-4 297e-4 -200e-4 -284e-4 177e-4 -118e-4 -215e-4 258e-4 -210e-4 -157e-4 -287e-4 117e-4 -16e-4 -105e-4 53e-4 1
149e-4 200e-4 174e-4 205e-4 178e-4 286e-4 -33e-4 -196e-4 44e-4 48e-4 -235e-4 167e-4 280e-4 97e-4 -13e-4 103e-4 39e-4 -231e-4 9e-4 -160e-4 -35e-4 -280e-4 -150e-4 -116e-4 -109e-4 91e-4 -173e-4 -47e-4 113e-4 -126e-4 -2e-4 54e-4 241e-4 -169e-4 107e-4 -183e-4 89e-4 71e-4 -67e-4 -287e-4 -196e-4 -83e-4 90e-4 -220e-4 -271e-4 283e-4 75e-4 62e-4 95e-4 -181e-4 -159e-4 -131e-4 -78e-4 -86e-4 176e-4 -75e-4 242e-4 -115e-4 172e-4 -37e-4 195e-4 -70e-4 100e-4 -281e-4 -288e-4 -174e-4 -123e-4 -249e-4 -61e-4 26e-4 23e-4 -191e-4 127e-4 183e-4 -158e-4 -260e-4 -21e-4 291e-4 65e-4 -86e-4 253e-4 51e-4 207e-4 -160e-4 -11e-4 -3e-4 -278e-4 72e-4 206e-4 -271e-4 -63e-4 -63e-4 -249e-4 272e-4 259e-4 1e-4 -116e-4 196e-4 1e-4 262e-4 -230e-4 -104e-4 -174e-4 -111e-4 281e-4 -295e-4 28e-4 -165e-4 217e-4 -149e-4 -248e-4 -100e-4 -128e-4 -71e-4 -146e-4 -71e-4 246e-4 -52e-4 -45e-4 285e-4 -7e-4 229e-4 133e-4 -61e-4 279e-4 -148e-4 87e-4 300e-4 299e-4 -172e-4 -121e-4 95e-4 93e-4 215e-4 -141e-4 -182e-4 282e-4 1
241e-4 -170e-4 254e-4 -103e-4 -130e-4 195e-4 -64e-4 180e-4 -233e-4 31e-4 -240e-4 208e-4 -172e-4 156e-4 -153e-4 217e-4 248e-4 106e-4 101e-4 -186e-4 -269e-4 -132e-4 -101e-4 278e-4 -46e-4 -27e-4 89e-4 -15e-4 -257e-4 -263e-4 192e-4 156e-4 -218e-4 142e-4 -165e-4 145e-4 -83e-4 -282e-4 -299e-4 -26e-4 -277e-4 -58e-4 -145e-4 -91e-4 183e-4 286e-4 -28e-4 -137e-4 213e-4 -104e-4 -18e-4 81e-4 98e-4 -284e-4 84e-4 -227e-4 256e-4 144e-4 2e-4 -299e-4 6e-4 -179e-4 -100e-4 184e-4 -174e-4 67e-4 -73e-4 -132e-4 -292e-4 94e-4 85e-4 291e-4 -254e-4 -138e-4 253e-4 -143e-4 -41e-4 191e-4 103e-4 -161e-4 -199e-4 68e-4 157e-4 -49e-4 -13e-4 -110e-4 -129e-4 159e-4 155e-4 -101e-4 104e-4 -229e-4 -104e-4 139e-4 -110e-4 148e-4 -248e-4 -224e-4 -251e-4 -143e-4 -154e-4 143e-4 -106e-4 100e-4 239e-4 -199e-4 28e-4 146e-4 292e-4 93e-4 -10e-4 -106e-4 130e-4 -256e-4 -267e-4 34e-4 -43e-4 86e-4 208e-4 0e-4 -212e-4 32e-4 279e-4 -156e-4 -246e-4 -215e-4 -242e-4 -113e-4 203e-4 46e-4 133e-4 -258e-4 155e-4 -176e-4 198e-4 -40e-4 -93e-4 86e-4 1
-129e-4 140e-4 -72e-4 75e-4 97e-4 -200e-4 181e-4 110e-4 34e-4 -66e-4 -244e-4 -221e-4 -29e-4 -242e-4 286e-4 -82e-4 143e-4 -81e-4 261e-4 -100e-4 -263e-4 -233e-4 15e-4 -231e-4 -297e-4 243e-4 -274e-4 -152e-4 161e-4 -139e-4 -250e-4 -253e-4 -55e-4 -71e-4 -99e-4 260e-4 -269e-4 163e-4 -51e-4 134e-4 -66e-4 -152e-4 75e-4 -242e-4 236e-4 262e-4 64e-4 145e-4 -265e-4 67e-4 -292e-4 -75e-4 190e-4 284e-4 112e-4 -80e-4 181e-4 -13e-4 -127e-4 77e-4 -2e-4 -191e-4 -294e-4 296e-4 236e-4 256e-4 110e-4 270e-4 102e-4 280e-4 300e-4 -187e-4 -167e-4 -133e-4 -16e-4 68e-4 -254e-4 -10e-4 -102e-4 93e-4 -224e-4 170e-4 -251e-4 -143e-4 -249e-4 -141e-4 -157e-4 164e-4 -124e-4 -148e-4 -124e-4 280e-4 -157e-4 21e-4 289e-4 -59e-4 -173e-4 70e-4 -42e-4 -187e-4 -251e-4 -120e-4 -178e-4 -245e-4 -56e-4 -252e-4 7e-4 -156e-4 259e-4 -294e-4 -122e-4 168e-4 -268e-4 141e-4 -287e-4 -175e-4 -116e-4 -219e-4 -260e-4 -254e-4 44e-4 189e-4 160e-4 -23e-4 193e-4 268e-4 -197e-4 220e-4 275e-4 -46e-4 -72e-4 18e-4 264e-4 123e-4 191e-4 -277e-4 3e-4 291e-4 193e-4 1
148e-4 -94e-4 102e-4 -149e-4 -119e-4 -121e-4 -233e-4 25e-4 -77e-4 211e-4 -296e-4 -200e-4 51e-4 -270e-4 227e-4 24e-4 -45e-4 -168e-4 -95e-4 238e-4 56e-4 -85e-4 42e-4 -137e-4 124e-4 152e-4 -127e-4 102e-4 70e-4 82e-4 11e-4 -29e-4 -101e-4 62e-4 -181e-4 63e-4 -131e-4 290e-4 -149e-4 -18e-4 -121e-4 240e-4 238e-4 -32e-4 280e-4 -50e-4 -71e-4 176e-4 -89e-4 -44e-4 -23e-4 203e-4 22e-4 -125e-4 77e-4 17e-4 -296e-4 -288e-4 243e-4 90e-4 118e-4 -10e-4 63e-4 -152e-4 -169e-4 284e-4 -181e-4 -214e-4 288e-4 288e-4 -210e-4 -194e-4 -116e-4 -71e-4 69e-4 -244e-4 -75e-4 78e-4 121e-4 125e-4 260e-4 -41e-4 148e-4 99e-4 -287e-4 245e-4 53e-4 170e-4 287e-4 95e-4 -227e-4 66e-4 294e-4 -192e-4 58e-4 157e-4 -11e-4 -182e-4 132e-4 -5e-4 192e-4 143e-4 170e-4 -153e-4 -107e-4 83e-4 -107e-4 109e-4 -157e-4 230e-4 26e-4 -268e-4 -128e-4 238e-4 -192e-4 -222e-4 -86e-4 -286e-4 196e-4 20e-4 181e-4 131e-4 -124e-4 38e-4 -51e-4 -268e-4 1e-4 -214e-4 -275e-4 -265e-4 -295e-4 157e-4 -75e-4 26e-4 22e-4 29e-4 -202e-4 -166e-4 -5e-4 -29e-4 1
271e-4 -221e-4 111e-4 24e-4 181e-4 29e-4 -121e-4 280e-4 18e-4 -258e-4 -12e-4 133e-4 -283e-4 253e-4 267e-4 -84e-4 -159e-4 -202e-4 248e-4 295e-4 164e-4 -31e-4 42e-4 -199e-4 -194e-4 65e-4 130e-4 154e-4 143e-4 94e-4 -263e-4 253e-4 47e-4 -293e-4 -183e-4 -106e-4 97e-4 -59e-4 0e-4 189e-4 144e-4 68e-4 104e-4 151e-4 166e-4 146e-4 -213e-4 3e-4 192e-4 -2e-4 197e-4 -233e-4 -142e-4 -205e-4 -196e-4 243e-4 107e-4 -118e-4 80e-4 -113e-4 -230e-4 138e-4 234e-4 -283e-4 -68e-4 145e-4 281e-4 -114e-4 232e-4 -207e-4 169e-4 -250e-4 -80e-4 76e-4 36e-4 -187e-4 -155e-4 -62e-4 -290e-4 195e-4 -131e-4 203e-4 -11e-4 -93e-4 283e-4 -33e-4 277e-4 -35e-4 164e-4 -253e-4 7e-4 35e-4 -224e-4 193e-4 155e-4 195e-4 -251e-4 73e-4 176e-4 199e-4 70e-4 -282e-4 52e-4 -99e-4 -144e-4 -227e-4 -222e-4 19e-4 116e-4 120e-4 21e-4 -30e-4 228e-4 -24e-4 -174e-4 95e-4 -70e-4 -215e-4 185e-4 -159e-4 -117e-4 274e-4 227e-4 254e-4 61e-4 -56e-4 -11e-4 -206e-4 -135e-4 151e-4 76e-4 152e-4 -79e-4 105e-4 -252e-4 -4e-4 -35e-4 -298e-4 41e-4 -112e-4 -10e-4 1
88e-4 -4e-4 -92e-4 5e-4 65e-4 203e-4 -10e-4 -37e-4 154e-4 -80e-4 -83e-4 -91e-4 6e-4 91e-4 -262e-4 -297e-4 270e-4 -186e-4 83e-4 96e-4 54e-4 -70e-4 -232e-4 -265e-4 -66e-4 237e-4 268e-4 82e-4 123e-4 27e-4 38e-4 258e-4 4e-4 -241e-4 -16e-4 -38e-4 164e-4 85e-4 278e-4 98e-4 -265e-4 271e-4 -16e-4 -261e-4 239e-4 -59e-4 -39e-4 -240e-4 89e-4 -78e-4 47e-4 164e-4 -15e-4 90e-4 5e-4 -202e-4 257e-4 232e-4 -108e-4 -132e-4 230e-4 154e-4 -34e-4 -284e-4 135e-4 272e-4 -268e-4 43e-4 -134e-4 26e-4 -246e-4 -108e-4 126e-4 185e-4 -66e-4 188e-4 273e-4 -216e-4 57e-4 142e-4 -127e-4 255e-4 58e-4 -190e-4 38e-4 -230e-4 -84e-4 -249e-4 -176e-4 -164e-4 -180e-4 -91e-4 270e-4 36e-4 -157e-4 177e-4 87e-4 18e-4 -289e-4 167e-4 -151e-4 81e-4 187e-4 260e-4 179e-4 189e-4 154e-4 112e-4 -218e-4 -261e-4 271e-4 262e-4 62e-4 -167e-4 34e-4 198e-4 122e-4 -298e-4 57e-4 -175e-4 -238e-4 59e-4 -45e-4 -91e-4 -248e-4 91e-4 -2e-4 239e-4 113e-4 -257e-4 -162e-4 -253e-4 -85e-4 -70e-4 95e-4 29e-4 55e-4 160e-4 76e-4 -262e-4 -259e-4 -175e-4 1
-215e-4 -230e-4 -146e-4 -245e-4 -273e-4 -200e-4 -290e-4 118e-4 24e-4 300e-4 -51e-4 261e-4 237e-4 -60e-4 -98e-4 174e-4 162e-4 149e-4 108e-4 -287e-4 -245e-4 7e-4 -91e-4 -5e-4 -50e-4 -21e-4 26e-4 -41e-4 298e-4 276e-4 55e-4 -226e-4 -31e-4 251e-4 -95e-4 124e-4 -138e-4 295e-4 140e-4 -151e-4 278e-4 -73e-4 98e-4 -289e-4 32e-4 88e-4 -231e-4 145e-4 293e-4 -179e-4 224e-4 208e-4 -58e-4 191e-4 -233e-4 -122e-4 18e-4 280e-4 -31e-4 283e-4 20e-4 52e-4 -68e-4 270e-4 93e-4 -186e-4 -11e-4 -67e-4 -38e-4 111e-4 258e-4 280e-4 177e-4 -16e-4 268e-4 -104e-4 -89e-4 -120e-4 252e-4 -101e-4 -59e-4 16e-4 -224e-4 -234e-4 -32e-4 -64e-4 -85e-4 294e-4 74e-4 -98e-4 -146e-4 -144e-4 99e-4 167e-4 -236e-4 238e-4 -143e-4 -85e-4 -101e-4 186e-4 170e-4 -155e-4 49e-4 -244e-4 -260e-4 -88e-4 218e-4 -147e-4 -87e-4 -166e-4 169e-4 -255e-4 298e-4 22e-4 166e-4 -64e-4 -96e-4 -211e-4 98e-4 -20e-4 -208e-4 -277e-4 63e-4 231e-4 -135e-4 35e-4 15e-4 185e-4 181e-4 -35e-4 -193e-4 172e-4 5e-4 68e-4 241e-4 -79e-4 125e-4 -205e-4 -3e-4 -68e-4 119e-4 -14e-4 -188e-4 1
-79e-4 280e-4 -89e-4 -17e-4 138e-4 59e-4 -291e-4 -297e-4 188e-4 26e-4 -176e-4 81e-4 -59e-4 266e-4 -224e-4 -202e-4 -189e-4 -266e-4 122e-4 15e-4 -248e-4 281e-4 -247e-4 62e-4 -113e-4 41e-4 156e-4 33e-4 -292e-4 167e-4 -263e-4 233e-4 219e-4 -244e-4 113e-4 -189e-4 132e-4 226e-4 -199e-4 57e-4 92e-4 140e-4 -196e-4 -152e-4 7e-4 92e-4 -71e-4 88e-4 162e-4 89e-4 259e-4 186e-4 123e-4 -131e-4 -174e-4 -247e-4 -76e-4 -176e-4 -238e-4 189e-4 76e-4 -128e-4 -68e-4 197e-4 -243e-4 126e-4 179e-4 80e-4 293e-4 281e-4 -16e-4 -122e-4 -85e-4 209e-4 -73e-4 174e-4 51e-4 -84e-4 -173e-4 -117e-4 -121e-4 -246e-4 -204e-4 147e-4 227e-4 -192e-4 -106e-4 113e-4 -74e-4 114e-4 -221e-4 146e-4 81e-4 149e-4 157e-4 260e-4 130e-4 -194e-4 152e-4 -289e-4 256e-4 143e-4 -263e-4 -240e-4 112e-4 -243e-4 163e-4 133e-4 48e-4 -241e-4 155e-4 211e-4 -31e-4 139e-4 198e-4 -128e-4 285e-4 299e-4 -207e-4 -170e-4 28e-4 -218e-4 107e-4 -55e-4 -250e-4 -46e-4 48e-4 8e-4 -83e-4 79e-4 152e-4 -106e-4 216e-4 -87e-4 -174e-4 -187e-4 -21e-4 132e-4 129e-4 11e-4 -46e-4 -172e-4 -14e-4 -26e-4 1
-59e-4 -285e-4 -180e-4 -254e-4 42e-4 232e-4 -162e-4 -203e-4 166e-4 29e-4 294e-4 -36e-4 -236e-4 -69e-4 4e-4 118e-4 8e-4 -130e-4 -109e-4 -3e-4 -45e-4 -124e-4 -155e-4 -71e-4 179e-4 188e-4 79e-4 -290e-4 290e-4 48e-4 104e-4 -252e-4 78e-4 -55e-4 21e-4 187e-4 -276e-4 207e-4 70e-4 231e-4 -222e-4 -234e-4 -154e-4 -246e-4 150e-4 -208e-4 80e-4 -31e-4 -53e-4 -141e-4 -40e-4 228e-4 71e-4 107e-4 202e-4 -117e-4 210e-4 39e-4 250e-4 125e-4 -97e-4 -17e-4 109e-4 151e-4 272e-4 -211e-4 -294e-4 -81e-4 68e-4 -215e-4 -267e-4 -113e-4 200e-4 206e-4 98e-4 -66e-4 133e-4 206e-4 70e-4 152e-4 -57e-4 -278e-4 229e-4 -121e-4 -124e-4 176e-4 -110e-4 285e-4 -66e-4 -173e-4 -252e-4 112e-4 229e-4 -259e-4 -83e-4 27e-4 -165e-4 297e-4 -96e-4 -156e-4 281e-4 99e-4 -224e-4 -149e-4 152e-4 -34e-4 195e-4 82e-4 253e-4 270e-4 -46e-4 -260e-4 -115e-4 60e-4 -31e-4 263e-4 -171e-4 222e-4 29e-4 -229e-4 233e-4 207e-4 -152e-4 -51e-4 -60e-4 -80e-4 61e-4 -65e-4 37e-4 -173e-4 31e-4 -164e-4 232e-4 -23e-4 -154e-4 148e-4 57e-4 -23e-4 110e-4 -256e-4 170e-4 221e-4 -32e-4 145e-4 28e-4 1
-265e-4 69e-4 7e-4 -69e-4 -251e-4 -252e-4 228e-4 -100e-4 -30e-4 -87e-4 -194e-4 69e-4 198e-4 291e-4 -202e-4 273e-4 -284e-4 -93e-4 -106e-4 58e-4 115e-4 -173e-4 -83e-4 -58e-4 -114e-4 -203e-4 171e-4 -46e-4 -62e-4 -297e-4 55e-4 -271e-4 83e-4 -259e-4 -124e-4 -213e-4 183e-4 -106e-4 249e-4 -1e-4 -264e-4 -42e-4 176e-4 -279e-4 -67e-4 -129e-4 224e-4 -158e-4 123e-4 52e-4 286e-4 -110e-4 198e-4 159e-4 38e-4 -214e-4 -190e-4 289e-4 92e-4 -247e-4 58e-4 -204e-4 -79e-4 161e-4 130e-4 142e-4 -107e-4 -239e-4 297e-4 104e-4 -153e-4 -64e-4 65e-4 -242e-4 73e-4 37e-4 13e-4 -82e-4 -267e-4 45e-4 148e-4 -104e-4 5e-4 -293e-4 195e-4 -245e-4 138e-4 -244e-4 78e-4 275e-4 -11e-4 132e-4 -11e-4 144e-4 239e-4 -18e-4 -254e-4 98e-4 -85e-4 -263e-4 -88e-4 -192e-4 -199e-4 -263e-4 21e-4 -77e-4 18e-4 117e-4 277e-4 185e-4 -238e-4 47e-4 -183e-4 -229e-4 -293e-4 76e-4 271e-4 60e-4 -261e-4 -172e-4 142e-4 -119e-4 -186e-4 -20e-4 120e-4 -144e-4 -300e-4 -99e-4 276e-4 129e-4 136e-4 13e-4 36e-4 146e-4 -140e-4 253e-4 -32e-4 -173e-4 -155e-4 -252e-4 -255e-4 156e-4 -235e-4 229e-4 273e-4 -33e-4 1
-4e-4 270e-4 -117e-4 188e-4 -53e-4 -126e-4 -300e-4 15e-4 252e-4 -37e-4 -187e-4 -239e-4 283e-4 -116e-4 240e-4 -279e-4 65e-4 250e-4 -236e-4 300e-4 -294e-4 66e-4 233e-4 -149e-4 223e-4 -273e-4 228e-4 -139e-4 136e-4 89e-4 178e-4 -291e-4 120e-4 217e-4 -219e-4 -207e-4 -289e-4 -111e-4 35e-4 227e-4 94e-4 0e-4 -132e-4 -47e-4 -299e-4 162e-4 -286e-4 -103e-4 -69e-4 215e-4 -144e-4 -261e-4 -214e-4 -7e-4 -87e-4 -235e-4 12e-4 -198e-4 25e-4 200e-4 -236e-4 -266e-4 -286e-4 270e-4 143e-4 -290e-4 -119e-4 -143e-4 256e-4 260e-4 -175e-4 -9e-4 87e-4 -153e-4 -128e-4 12e-4 109e-4 -139e-4 -166e-4 -8e-4 30e-4 239e-4 102e-4 195e-4 -19e-4 240e-4 -10e-4 175e-4 16e-4 -279e-4 -296e-4 61e-4 -22e-4 -139e-4 109e-4 116e-4 117e-4 186e-4 196e-4 226e-4 -249e-4 249e-4 -48e-4 -55e-4 148e-4 -58e-4 -239e-4 -176e-4 178e-4 299e-4 127e-4 144e-4 264e-4 67e-4 -26e-4 -244e-4 61e-4 249e-4 138e-4 41e-4 88e-4 106e-4 -288e-4 289e-4 208e-4 -251e-4 -159e-4 297e-4 49e-4 19e-4 -271e-4 100e-4 -220e-4 123e-4 234e-4 93e-4 -230e-4 -103e-4 41e-4 -223e-4 -217e-4 -250e-4 264e-4 234e-4 -254e-4 1e-4 29e-4 1
-234e-4 -29e-4 -220e-4 -177e-4 -291e-4 -109e-4 -28e-4 261e-4 -258e-4 233e-4 235e-4 -240e-4 275e-4 41e-4 -133e-4 277e-4 -91e-4 -277e-4 -43e-4 117e-4 125e-4 115e-4 126e-4 -87e-4 -131e-4 208e-4 -118e-4 -211e-4 -99e-4 276e-4 -70e-4 215e-4 -282e-4 272e-4 -85e-4 -67e-4 151e-4 298e-4 227e-4 -140e-4 187e-4 -62e-4 273e-4 212e-4 169e-4 -218e-4 -122e-4 68e-4 43e-4 172e-4 -108e-4 -226e-4 293e-4 175e-4 -195e-4 -259e-4 -254e-4 286e-4 76e-4 -181e-4 2e-4 -164e-4 38e-4 81e-4 -48e-4 -131e-4 -186e-4 -208e-4 51e-4 -97e-4 -214e-4 -143e-4 74e-4 -128e-4 -182e-4 -54e-4 181e-4 165e-4 -133e-4 189e-4 -188e-4 -229e-4 182e-4 -193e-4 236e-4 60e-4 125e-4 124e-4 34e-4 57e-4 -265e-4 70e-4 220e-4 39e-4 157e-4 -265e-4 -140e-4 -134e-4 -163e-4 -193e-4 -133e-4 9e-4 58e-4 -60e-4 -63e-4 53e-4 -271e-4 297e-4 38e-4 293e-4 -144e-4 -227e-4 -215e-4 76e-4 282e-4 243e-4 57e-4 185e-4 177e-4 59e-4 -210e-4 167e-4 129e-4 -238e-4 92e-4 -97e-4 272e-4 1e-4 -262e-4 34e-4 -73e-4 104e-4 -283e-4 103e-4 204e-4 146e-4 6e-4 154e-4 -83e-4 92e-4 284e-4 -26e-4 -209e-4 -149e-4 -294e-4 -52e-4 199e-4 20e-4 1
23e-4 -215e-4 13e-4 -153e-4 -124e-4 -299e-4 225e-4 -93e-4 219e-4 223e-4 -239e-4 -28e-4 182e-4 -203e-4 -33e-4 40e-4 5e-4 -15e-4 71e-4 -67e-4 258e-4 -103e-4 167e-4 -233e-4 259e-4 293e-4 -26e-4 86e-4 -157e-4 263e-4 -154e-4 -204e-4 44e-4 -177e-4 4e-4 -152e-4 -247e-4 -146e-4 276e-4 -285e-4 116e-4 -139e-4 -60e-4 -205e-4 -96e-4 -28e-4 167e-4 -166e-4 184e-4 -119e-4 134e-4 81e-4 5e-4 -277e-4 87e-4 -214e-4 -21e-4 -159e-4 287e-4 193e-4 -293e-4 8e-4 -117e-4 75e-4 -135e-4 -225e-4 -27e-4 -294e-4 -169e-4 48e-4 69e-4 224e-4 254e-4 -143e-4 -187e-4 -93e-4 159e-4 -17e-4 -89e-4 -86e-4 159e-4 -95e-4 228e-4 -224e-4 -207e-4 116e-4 116e-4 141e-4 269e-4 169e-4 -123e-4 208e-4 285e-4 -34e-4 -190e-4 -94e-4 9e-4 -201e-4 82e-4 18e-4 55e-4 -207e-4 -296e-4 -82e-4 26e-4 -202e-4 -83e-4 161e-4 109e-4 92e-4 244e-4 -96e-4 -46e-4 146e-4 136e-4 -169e-4 61e-4 -18e-4 68e-4 -174e-4 -254e-4 89e-4 83e-4 203e-4 286e-4 -112e-4 27e-4 -217e-4 164e-4 -49e-4 14e-4 244e-4 126e-4 274e-4 292e-4 292e-4 248e-4 108e-4 108e-4 -167e-4 -78e-4 -103e-4 -284e-4 -137e-4 54e-4 -164e-4 4e-4 28e-4 -217e-4 1
-275e-4 -250e-4 -237e-4 -35e-4 219e-4 -104e-4 -108e-4 255e-4 -60e-4 42e-4 227e-4 291e-4 84e-4 -78e-4 -217e-4 -5e-4 -176e-4 -79e-4 -189e-4 -33e-4 83e-4 277e-4 253e-4 254e-4 -170e-4 -27e-4 -209e-4 -99e-4 24e-4 -284e-4 59e-4 116e-4 -212e-4 -83e-4 294e-4 -260e-4 -281e-4 158e-4 12e-4 271e-4 -57e-4 214e-4 -282e-4 97e-4 166e-4 -121e-4 150e-4 251e-4 -266e-4 -291e-4 -167e-4 11e-4 188e-4 195e-4 262e-4 -265e-4 162e-4 -48e-4 -100e-4 -227e-4 -287e-4 140e-4 -153e-4 -296e-4 -242e-4 248e-4 -24e-4 30e-4 -232e-4 -74e-4 -297e-4 255e-4 -163e-4 -202e-4 57e-4 -96e-4 -16e-4 192e-4 -122e-4 173e-4 -153e-4 246e-4 24e-4 -135e-4 103e-4 -87e-4 5e-4 -40e-4 168e-4 148e-4 -161e-4 -112e-4 -121e-4 -140e-4 210e-4 116e-4 32e-4 -128e-4 -157e-4 -29e-4 253e-4 -277e-4 113e-4 247e-4 -22e-4 -124e-4 256e-4 61e-4 -189e-4 247e-4 -44e-4 -255e-4 -121e-4 134e-4 -276e-4 -234e-4 -280e-4 290e-4 254e-4 -292e-4 173e-4 251e-4 141e-4 74e-4 -152e-4 -119e-4 -244e-4 -291e-4 77e-4 -216e-4 -244e-4 -175e-4 -151e-4 -142e-4 -278e-4 -39e-4 -76e-4 285e-4 279e-4 -104e-4 -228e-4 52e-4 116e-4 52e-4 205e-4 93e-4 220e-4 -105e-4 -25e-4 264e-4 1
-106e-4 121e-4 -56e-4 89e-4 -77e-4 -198e-4 30e-4 -128e-4 113e-4 -56e-4 24e-4 255e-4 80e-4 -268e-4 -88e-4 -134e-4 28e-4 10e-4 166e-4 -198e-4 -286e-4 -109e-4 259e-4 76e-4 -93e-4 -138e-4 -16e-4 -136e-4 -187e-4 -105e-4 85e-4 273e-4 142e-4 16e-4 -89e-4 -233e-4 -11e-4 211e-4 214e-4 173e-4 -68e-4 -250e-4 -35e-4 32e-4 101e-4 288e-4 -142e-4 45e-4 37e-4 162e-4 -128e-4 234e-4 -199e-4 166e-4 -171e-4 -143e-4 -300e-4 92e-4 -127e-4 -166e-4 -189e-4 269e-4 -89e-4 -188e-4 -244e-4 290e-4 202e-4 -72e-4 253e-4 107e-4 56e-4 0e-4 -208e-4 -71e-4 77e-4 -276e-4 -203e-4 -31e-4 -15e-4 -4e-4 264e-4 17e-4 -114e-4 141e-4 201e-4 29e-4 85e-4 -13e-4 261e-4 112e-4 -87e-4 127e-4 58e-4 -228e-4 246e-4 156e-4 11e-4 14e-4 105e-4 59e-4 -271e-4 -9e-4 -168e-4 -185e-4 30e-4 -58e-4 -51e-4 228e-4 51e-4 -157e-4 -253e-4 57e-4 -129e-4 296e-4 -43e-4 242e-4 109e-4 -240e-4 -69e-4 7e-4 45e-4 51e-4 226e-4 -257e-4 -298e-4 122e-4 -10e-4 -293e-4 -199e-4 -160e-4 298e-4 -11e-4 -189e-4 -257e-4 -21e-4 -247e-4 188e-4 211e-4 -247e-4 -89e-4 -103e-4 -252e-4 57e-4 -13e-4 81e-4 225e-4 -69e-4 28e-4 30e-4 204e-4 -265e-4 1
-164e-4 -169e-4 282e-4 -107e-4 -60e-4 -245e-4 -209e-4 -265e-4 -248e-4 -105e-4 67e-4 122e-4 -139e-4 -102e-4 -87e-4 82e-4 -52e-4 -66e-4 -274e-4 131e-4 27e-4 261e-4 95e-4 -168e-4 50e-4 -164e-4 -204e-4 163e-4 -6e-4 111e-4 111e-4 -198e-4 -88e-4 27e-4 59e-4 102e-4 99e-4 177e-4 12e-4 -229e-4 192e-4 -243e-4 197e-4 -183e-4 34e-4 -114e-4 -123e-4 25e-4 119e-4 -150e-4 286e-4 -124e-4 -113e-4 70e-4 113e-4 -211e-4 -79e-4 -141e-4 199e-4 83e-4 -22e-4 -121e-4 12e-4 195e-4 -265e-4 93e-4 -164e-4 169e-4 13e-4 50e-4 283e-4 -176e-4 52e-4 137e-4 -53e-4 -189e-4 -295e-4 173e-4 -177e-4 32e-4 208e-4 -85e-4 -197e-4 215e-4 -277e-4 246e-4 4e-4 123e-4 -90e-4 22e-4 135e-4 -101e-4 -130e-4 -122e-4 -251e-4 205e-4 144e-4 -183e-4 -124e-4 -289e-4 -259e-4 -216e-4 167e-4 282e-4 140e-4 56e-4 -106e-4 240e-4 -244e-4 65e-4 186e-4 -206e-4 75e-4 -115e-4 91e-4 -53e-4 -218e-4 233e-4 -36e-4 267e-4 -268e-4 276e-4 119e-4 -152e-4 224e-4 -27e-4 145e-4 -75e-4 35e-4 142e-4 -77e-4 272e-4 -196e-4 -79e-4 69e-4 258e-4 210e-4 260e-4 -136e-4 20e-4 90e-4 -186e-4 -63e-4 109e-4 138e-4 174e-4 104e-4 -7e-4 -172e-4 -84e-4 33e-4 -276e-4 1
255e-4 -227e-4 -219e-4 25e-4 133e-4 -244e-4 196e-4 234e-4 -181e-4 -285e-4 173e-4 -52e-4 180e-4 -4e-4 88e-4 59e-4 -35e-4 258e-4 -88e-4 246e-4 -237e-4 244e-4 -174e-4 -195e-4 272e-4 249e-4 -176e-4 -253e-4 -218e-4 -120e-4 -3e-4 116e-4 -237e-4 -215e-4 -183e-4 -104e-4 -151e-4 163e-4 -292e-4 -111e-4 -100e-4 -80e-4 -81e-4 -134e-4 -298e-4 71e-4 215e-4 -276e-4 -62e-4 -254e-4 -156e-4 -130e-4 -184e-4 -57e-4 119e-4 -152e-4 -87e-4 54e-4 -248e-4 -228e-4 83e-4 -9e-4 12e-4 -251e-4 -80e-4 182e-4 -271e-4 -217e-4 232e-4 -253e-4 -211e-4 210e-4 -81e-4 -183e-4 -184e-4 -282e-4 -268e-4 116e-4 154e-4 -183e-4 -254e-4 -284e-4 260e-4 -300e-4 -38e-4 -197e-4 -43e-4 12e-4 -135e-4 80e-4 -245e-4 -198e-4 250e-4 48e-4 44e-4 -145e-4 220e-4 266e-4 122e-4 -207e-4 257e-4 -15e-4 249e-4 -211e-4 148e-4 -200e-4 -180e-4 -247e-4 -249e-4 -227e-4 -261e-4 -156e-4 -95e-4 125e-4 11e-4 244e-4 272e-4 -76e-4 -10e-4 -218e-4 238e-4 -228e-4 -29e-4 224e-4 14e-4 161e-4 206e-4 -22e-4 140e-4 133e-4 -47e-4 -270e-4 75e-4 -191e-4 -126e-4 -145e-4 214e-4 -146e-4 164e-4 -130e-4 -293e-4 -288e-4 124e-4 87e-4 34e-4 226e-4 186e-4 291e-4 -10e-4 -283e-4 -287e-4 -299e-4 -214e-4 1
-165e-4 -48e-4 197e-4 -96e-4 -193e-4 -214e-4 -20e-4 -198e-4 -104e-4 -168e-4 8e-4 -162e-4 45e-4 -152e-4 249e-4 -170e-4 -193e-4 300e-4 105e-4 189e-4 -70e-4 -247e-4 165e-4 -76e-4 262e-4 263e-4 217e-4 186e-4 289e-4 -77e-4 7e-4 -87e-4 76e-4 -4e-4 -272e-4 194e-4 241e-4 -125e-4 102e-4 283e-4 -13e-4 -155e-4 -23e-4 152e-4 84e-4 -126e-4 -271e-4 157e-4 4e-4 138e-4 116e-4 282e-4 128e-4 140e-4 98e-4 -124e-4 249e-4 87e-4 -104e-4 -105e-4 -224e-4 176e-4 236e-4 286e-4 30e-4 -61e-4 97e-4 -222e-4 -9e-4 -195e-4 -174e-4 97e-4 -278e-4 -86e-4 115e-4 269e-4 164e-4 102e-4 -43e-4 -219e-4 -57e-4 104e-4 -200e-4 223e-4 -8e-4 160e-4 -5e-4 -41e-4 147e-4 243e-4 173e-4 -56e-4 55e-4 31e-4 -61e-4 55e-4 -280e-4 -43e-4 217e-4 -178e-4 193e-4 28e-4 7e-4 -245e-4 -261e-4 -28e-4 254e-4 101e-4 115e-4 -117e-4 287e-4 -218e-4 42e-4 -30e-4 -299e-4 25e-4 5e-4 -68e-4 225e-4 -189e-4 93e-4 160e-4 214e-4 76e-4 38e-4 -26e-4 191e-4 -79e-4 215e-4 61e-4 -248e-4 113e-4 118e-4 253e-4 27e-4 187e-4 -272e-4 -178e-4 39e-4 163e-4 171e-4 241e-4 -192e-4 -36e-4 -159e-4 -79e-4 -300e-4 154e-4 254e-4 -296e-4 -228e-4 -171e-4 -273e-4 271e-4 1
-251e-4 -295e-4 -230e-4 169e-4 200e-4 96e-4 62e-4 129e-4 -283e-4 -100e-4 -129e-4 -269e-4 -161e-4 300e-4 -220e-4 -90e-4 -96e-4 -57e-4 -292e-4 186e-4 26e-4 -56e-4 -170e-4 116e-4 97e-4 237e-4 208e-4 -98e-4 110e-4 -36e-4 230e-4 -12e-4 -74e-4 -131e-4 68e-4 -272e-4 139e-4 -22e-4 73e-4 -204e-4 54e-4 54e-4 -120e-4 119e-4 -219e-4 -226e-4 -69e-4 -61e-4 -262e-4 -80e-4 -20e-4 -157e-4 24e-4 -108e-4 -265e-4 191e-4 -102e-4 -192e-4 -53e-4 -280e-4 226e-4 245e-4 -24e-4 -288e-4 -220e-4 189e-4 -262e-4 224e-4 108e-4 -187e-4 140e-4 115e-4 103e-4 298e-4 58e-4 195e-4 82e-4 24e-4 178e-4 -37e-4 224e-4 -150e-4 274e-4 -135e-4 -180e-4 133e-4 -161e-4 -229e-4 -96e-4 106e-4 127e-4 285e-4 -10e-4 216e-4 149e-4 -249e-4 29e-4 -116e-4 282e-4 -97e-4 43e-4 84e-4 -21e-4 170e-4 -147e-4 253e-4 106e-4 -51e-4 -145e-4 49e-4 294e-4 -92e-4 -50e-4 87e-4 -297e-4 188e-4 -5e-4 -161e-4 281e-4 -80e-4 48e-4 48e-4 -36e-4 -251e-4 -274e-4 213e-4 -225e-4 -54e-4 115e-4 290e-4 -111e-4 228e-4 275e-4 -263e-4 240e-4 -97e-4 -49e-4 -55e-4 219e-4 51e-4 144e-4 31e-4 -245e-4 -295e-4 274e-4 149e-4 46e-4 38e-4 -135e-4 -69e-4 210e-4 -294e-4 101e-4 -255e-4 -10e-4 1
265e-4 144e-4 -286e-4 -7e-4 -152e-4 -164e-4 112e-4 -299e-4 138e-4 196e-4 -156e-4 -94e-4 -179e-4 22e-4 204e-4 147e-4 -229e-4 22e-4 62e-4 -87e-4 -221e-4 -78e-4 128e-4 -175e-4 284e-4 119e-4 265e-4 -164e-4 215e-4 94e-4 130e-4 141e-4 168e-4 191e-4 -53e-4 138e-4 284e-4 -47e-4 -233e-4 -274e-4 28e-4 56e-4 -68e-4 -21e-4 126e-4 21e-4 -129e-4 52e-4 -60e-4 -103e-4 -172e-4 203e-4 -140e-4 -126e-4 -155e-4 -71e-4 247e-4 -261e-4 90e-4 83e-4 46e-4 191e-4 267e-4 79e-4 66e-4 -68e-4 181e-4 121e-4 174e-4 -57e-4 228e-4 -197e-4 -152e-4 -97e-4 -146e-4 295e-4 -69e-4 -171e-4 45e-4 120e-4 164e-4 157e-4 179e-4 -196e-4 -108e-4 -297e-4 167e-4 112e-4 211e-4 -94e-4 279e-4 162e-4 -224e-4 285e-4 -125e-4 175e-4 6e-4 -249e-4 86e-4 -11e-4 -124e-4 -126e-4 149e-4 12e-4 11e-4 -281e-4 191e-4 185e-4 0e-4 69e-4 248e-4 194e-4 23e-4 -205e-4 -218e-4 193e-4 274e-4 -122e-4 168e-4 136e-4 -104e-4 36e-4 -14e-4 -161e-4 -32e-4 92e-4 45e-4 -291e-4 -213e-4 152e-4 252e-4 153e-4 54e-4 196e-4 -9e-4 98e-4 6e-4 -183e-4 -299e-4 -251e-4 -278e-4 -156e-4 -270e-4 -32e-4 -138e-4 -259e-4 203e-4 147e-4 298e-4 121e-4 25e-4 106e-4 216e-4 -79e-4 -146e-4 293e-4 1
-276e-4 130e-4 49e-4 217e-4 111e-4 -64e-4 -59e-4 -84e-4 -165e-4 199e-4 -106e-4 279e-4 45e-4 -262e-4 -113e-4 -218e-4 -119e-4 -295e-4 142e-4 19e-4 -259e-4 147e-4 -89e-4 -101e-4 203e-4 -275e-4 224e-4 228e-4 14e-4 -65e-4 -203e-4 36e-4 -292e-4 207e-4 131e-4 -85e-4 -67e-4 179e-4 -136e-4 -138e-4 -152e-4 256e-4 -135e-4 165e-4 64e-4 -202e-4 -55e-4 -3e-4 134e-4 140e-4 158e-4 -295e-4 115e-4 -151e-4 145e-4 239e-4 -42e-4 97e-4 72e-4 10e-4 139e-4 193e-4 291e-4 -191e-4 39e-4 -199e-4 -129e-4 -142e-4 10e-4 234e-4 234e-4 -116e-4 -211e-4 160e-4 209e-4 116e-4 -198e-4 229e-4 251e-4 188e-4 94e-4 266e-4 84e-4 71e-4 17e-4 7e-4 158e-4 184e-4 176e-4 8e-4 -32e-4 187e-4 -49e-4 37e-4 -77e-4 234e-4 250e-4 270e-4 138e-4 10e-4 -183e-4 261e-4 -254e-4 36e-4 94e-4 182e-4 -192e-4 -226e-4 -174e-4 177e-4 42e-4 -9e-4 94e-4 -236e-4 77e-4 -93e-4 202e-4 -233e-4 -219e-4 163e-4 73e-4 39e-4 9e-4 -177e-4 93e-4 -244e-4 -77e-4 174e-4 186e-4 -179e-4 -6e-4 67e-4 -49e-4 -186e-4 191e-4 -141e-4 146e-4 -246e-4 -255e-4 -275e-4 -264e-4 -203e-4 -17e-4 -194e-4 -88e-4 -200e-4 -34e-4 289e-4 -283e-4 225e-4 252e-4 212e-4 -213e-4 -4e-4 -130e-4 172e-4 -163e-4 1
-110e-4 -94e-4 -106e-4 105e-4 278e-4 165e-4 -208e-4 -230e-4 -169e-4 190e-4 53e-4 -33e-4 -267e-4 -33e-4 -106e-4 239e-4 -119e-4 233e-4 275e-4 221e-4 -135e-4 175e-4 -140e-4 267e-4 142e-4 126e-4 -148e-4 287e-4 -60e-4 -300e-4 -2e-4 282e-4 -266e-4 -240e-4 -124e-4 111e-4 155e-4 -153e-4 228e-4 -77e-4 267e-4 178e-4 -98e-4 -194e-4 -171e-4 260e-4 -190e-4 -37e-4 3e-4 -274e-4 260e-4 293e-4 64e-4 23e-4 -10e-4 232e-4 237e-4 -267e-4 34e-4 -281e-4 -295e-4 94e-4 170e-4 -121e-4 88e-4 -80e-4 281e-4 -294e-4 -97e-4 -150e-4 199e-4 -245e-4 74e-4 99e-4 120e-4 -124e-4 189e-4 -137e-4 -122e-4 238e-4 -120e-4 175e-4 -182e-4 267e-4 -84e-4 -280e-4 282e-4 -36e-4 -272e-4 72e-4 -211e-4 21e-4 129e-4 57e-4 294e-4 185e-4 141e-4 -39e-4 -217e-4 -11e-4 185e-4 200e-4 224e-4 298e-4 169e-4 -63e-4 179e-4 8e-4 2e-4 -166e-4 247e-4 94e-4 -237e-4 -203e-4 -97e-4 211e-4 -52e-4 -269e-4 130e-4 8e-4 -122e-4 -163e-4 33e-4 -266e-4 -58e-4 68e-4 290e-4 81e-4 281e-4 -176e-4 -43e-4 45e-4 131e-4 -244e-4 -187e-4 273e-4 -66e-4 -134e-4 300e-4 290e-4 102e-4 -286e-4 -78e-4 67e-4 -49e-4 -214e-4 229e-4 -97e-4 265e-4 -80e-4 222e-4 200e-4 -169e-4 122e-4 270e-4 -275e-4 80e-4 132e-4 1
-191e-4 -164e-4 207e-4 141e-4 29e-4 -188e-4 167e-4 253e-4 140e-4 -40e-4 -297e-4 179e-4 75e-4 -287e-4 -11e-4 27e-4 -143e-4 107e-4 44e-4 257e-4 210e-4 -206e-4 38e-4 234e-4 85e-4 -248e-4 251e-4 -288e-4 219e-4 166e-4 205e-4 -148e-4 -46e-4 -193e-4 51e-4 -181e-4 -98e-4 -168e-4 -70e-4 82e-4 -19e-4 -142e-4 -244e-4 119e-4 18e-4 -1e-4 -14e-4 126e-4 -220e-4 239e-4 -280e-4 -19e-4 -193e-4 1e-4 -240e-4 -86e-4 -24e-4 -256e-4 -186e-4 180e-4 -100e-4 -285e-4 -67e-4 -290e-4 175e-4 169e-4 -95e-4 288e-4 191e-4 -156e-4 52e-4 230e-4 -254e-4 53e-4 -143e-4 -176e-4 -72e-4 -16e-4 -57e-4 -215e-4 -247e-4 271e-4 164e-4 -140e-4 -197e-4 -150e-4 -292e-4 -136e-4 155e-4 -161e-4 -279e-4 -246e-4 110e-4 -206e-4 13e-4 105e-4 250e-4 0e-4 4e-4 219e-4 81e-4 -222e-4 -56e-4 -240e-4 -295e-4 -29e-4 -223e-4 285e-4 -19e-4 74e-4 157e-4 227e-4 -40e-4 -129e-4 -101e-4 251e-4 -262e-4 -99e-4 245e-4 222e-4 290e-4 141e-4 -44e-4 86e-4 252e-4 -64e-4 -12e-4 68e-4 -199e-4 -67e-4 -38e-4 -182e-4 189e-4 129e-4 105e-4 82e-4 257e-4 67e-4 289e-4 177e-4 -28e-4 128e-4 -59e-4 240e-4 78e-4 291e-4 -115e-4 -127e-4 -126e-4 -151e-4 -216e-4 74e-4 -102e-4 -89e-4 137e-4 -219e-4 -192e-4 35e-4 -101e-4 1
188e-4 86e-4 91e-4 -122e-4 226e-4 -43e-4 85e-4 300e-4 79e-4 -71e-4 -139e-4 140e-4 -181e-4 -186e-4 133e-4 89e-4 94e-4 -232e-4 275e-4 101e-4 -142e-4 243e-4 -120e-4 -233e-4 158e-4 -235e-4 -103e-4 -128e-4 88e-4 -21e-4 -156e-4 256e-4 -155e-4 274e-4 258e-4 49e-4 42e-4 -29e-4 -146e-4 -175e-4 53e-4 -76e-4 -125e-4 -237e-4 -38e-4 -115e-4 -160e-4 -90e-4 -124e-4 263e-4 -288e-4 242e-4 239e-4 159e-4 -255e-4 256e-4 -4e-4 43e-4 -93e-4 238e-4 44e-4 -115e-4 203e-4 126e-4 -90e-4 215e-4 -251e-4 145e-4 -67e-4 67e-4 240e-4 -43e-4 -280e-4 222e-4 59e-4 285e-4 -193e-4 -61e-4 -243e-4 202e-4 -8e-4 -246e-4 195e-4 255e-4 107e-4 84e-4 242e-4 89e-4 257e-4 239e-4 72e-4 -254e-4 -14e-4 -4e-4 253e-4 159e-4 -107e-4 -294e-4 -94e-4 290e-4 -8e-4 -117e-4 180e-4 294e-4 -19e-4 3e-4 68e-4 4e-4 294e-4 253e-4 158e-4 -12e-4 230e-4 235e-4 289e-4 -233e-4 -149e-4 25e-4 12e-4 39e-4 -170e-4 -291e-4 -74e-4 229e-4 5e-4 263e-4 -110e-4 -210e-4 -192e-4 246e-4 265e-4 283e-4 163e-4 -134e-4 130e-4 -122e-4 -90e-4 16e-4 -80e-4 45e-4 175e-4 179e-4 -231e-4 59e-4 -25e-4 -140e-4 -208e-4 36e-4 -102e-4 23e-4 -29e-4 103e-4 46e-4 -89e-4 285e-4 237e-4 95e-4 -88e-4 299e-4 142e-4 1
283e-4 71e-4 52e-4 217e-4 -179e-4 44e-4 -270e-4 86e-4 -42e-4 2e-4 170e-4 2e-4 216e-4 -109e-4 -148e-4 209e-4 39e-4 -253e-4 30e-4 173e-4 -58e-4 119e-4 -268e-4 149e-4 250e-4 -136e-4 -74e-4 -73e-4 104e-4 -198e-4 -144e-4 -67e-4 54e-4 -280e-4 143e-4 177e-4 154e-4 241e-4 -157e-4 180e-4 274e-4 -118e-4 -273e-4 92e-4 -12e-4 271e-4 191e-4 -289e-4 -245e-4 103e-4 -2e-4 -216e-4 110e-4 -113e-4 -160e-4 -264e-4 271e-4 -52e-4 -134e-4 -281e-4 -118e-4 131e-4 37e-4 -149e-4 -32e-4 -269e-4 270e-4 20e-4 -212e-4 -299e-4 10e-4 -80e-4 -164e-4 32e-4 262e-4 83e-4 -75e-4 -65e-4 -110e-4 0e-4 34e-4 16e-4 -253e-4 -202e-4 83e-4 -6e-4 -254e-4 199e-4 -229e-4 186e-4 181e-4 -51e-4 -118e-4 33e-4 -31e-4 39e-4 -140e-4 205e-4 -227e-4 227e-4 278e-4 199e-4 46e-4 -117e-4 -192e-4 108e-4 -257e-4 -73e-4 -249e-4 162e-4 -130e-4 260e-4 289e-4 219e-4 -245e-4 -46e-4 -258e-4 213e-4 69e-4 -238e-4 63e-4 264e-4 -170e-4 -70e-4 -63e-4 8e-4 132e-4 -250e-4 33e-4 -171e-4 212e-4 -182e-4 -70e-4 221e-4 -54e-4 285e-4 -229e-4 52e-4 -150e-4 -73e-4 -29e-4 220e-4 200e-4 232e-4 297e-4 -8e-4 -299e-4 -168e-4 44e-4 154e-4 124e-4 40e-4 -190e-4 -144e-4 -89e-4 227e-4 78e-4 285e-4 -138e-4 159e-4 173e-4 1
73e-4 128e-4 -199e-4 151e-4 146e-4 -24e-4 226e-4 -259e-4 -293e-4 61e-4 84e-4 -199e-4 -101e-4 56e-4 -111e-4 -257e-4 -196e-4 282e-4 -284e-4 243e-4 186e-4 -281e-4 255e-4 -70e-4 166e-4 -130e-4 -24e-4 93e-4 -202e-4 -201e-4 -250e-4 -180e-4 272e-4 23e-4 -54e-4 214e-4 -77e-4 170e-4 179e-4 -148e-4 42e-4 -245e-4 142e-4 -187e-4 -76e-4 -196e-4 23e-4 -171e-4 95e-4 192e-4 -260e-4 -16e-4 -222e-4 -75e-4 -199e-4 2e-4 -117e-4 -233e-4 -267e-4 233e-4 -245e-4 -97e-4 53e-4 -231e-4 293e-4 146e-4 266e-4 247e-4 167e-4 -66e-4 299e-4 -236e-4 -271e-4 19e-4 -266e-4 -32e-4 -219e-4 -65e-4 162e-4 56e-4 -8e-4 287e-4 6e-4 -26e-4 295e-4 194e-4 295e-4 233e-4 -14e-4 233e-4 -216e-4 55e-4 26e-4 102e-4 -235e-4 -288e-4 -118e-4 -265e-4 -221e-4 -164e-4 101e-4 158e-4 46e-4 -75e-4 -195e-4 -67e-4 -154e-4 291e-4 -255e-4 41e-4 -67e-4 102e-4 -182e-4 144e-4 28e-4 -242e-4 -37e-4 235e-4 -184e-4 -101e-4 -142e-4 -262e-4 112e-4 -43e-4 130e-4 -137e-4 275e-4 -170e-4 -27e-4 284e-4 -281e-4 230e-4 64e-4 71e-4 -226e-4 163e-4 -114e-4 98e-4 -36e-4 -15e-4 31e-4 178e-4 -86e-4 -208e-4 61e-4 181e-4 81e-4 -12e-4 -165e-4 7e-4 -290e-4 127e-4 -198e-4 -230e-4 158e-4 213e-4 288e-4 163e-4 -96e-4 -21e-4 220e-4 -18e-4 1
222e-4 148e-4 -97e-4 -36e-4 183e-4 -208e-4 -162e-4 -113e-4 261e-4 -56e-4 48e-4 -21e-4 -165e-4 -234e-4 216e-4 -161e-4 -142e-4 274e-4 128e-4 -272e-4 -162e-4 -167e-4 -295e-4 49e-4 -82e-4 28e-4 171e-4 45e-4 188e-4 -213e-4 295e-4 -46e-4 -52e-4 175e-4 -226e-4 16e-4 -62e-4 92e-4 -238e-4 10e-4 263e-4 97e-4 -191e-4 121e-4 -300e-4 229e-4 -3e-4 259e-4 -284e-4 -14e-4 -237e-4 -14e-4 -90e-4 85e-4 97e-4 143e-4 -52e-4 74e-4 -66e-4 -210e-4 -274e-4 -203e-4 21e-4 -93e-4 -92e-4 -139e-4 161e-4 61e-4 6e-4 231e-4 147e-4 71e-4 133e-4 -292e-4 137e-4 258e-4 -241e-4 -187e-4 84e-4 180e-4 175e-4 -279e-4 -206e-4 -252e-4 214e-4 25e-4 -152e-4 229e-4 34e-4 -120e-4 182e-4 -259e-4 264e-4 49e-4 -88e-4 -176e-4 -163e-4 262e-4 -65e-4 70e-4 -112e-4 -227e-4 177e-4 98e-4 246e-4 54e-4 215e-4 295e-4 30e-4 10e-4 253e-4 -1e-4 165e-4 -171e-4 -103e-4 225e-4 -43e-4 22e-4 27e-4 21e-4 252e-4 -25e-4 -218e-4 213e-4 -59e-4 -242e-4 -214e-4 -245e-4 117e-4 98e-4 -3e-4 -259e-4 -7e-4 196e-4 136e-4 32e-4 187e-4 217e-4 186e-4 206e-4 257e-4 -193e-4 202e-4 -60e-4 -225e-4 228e-4 82e-4 -37e-4 -161e-4 111e-4 -40e-4 -231e-4 104e-4 145e-4 -43e-4 -14e-4 202e-4 -20e-4 293e-4 -95e-4 68e-4 23e-4 65e-4 1
-223e-4 -120e-4 196e-4 25e-4 -276e-4 37e-4 29e-4 15e-4 89e-4 -208e-4 -98e-4 232e-4 26e-4 177e-4 198e-4 290e-4 98e-4 229e-4 -175e-4 223e-4 -280e-4 299e-4 -97e-4 -80e-4 230e-4 -99e-4 28e-4 -235e-4 -244e-4 -92e-4 5e-4 -127e-4 -117e-4 -12e-4 -270e-4 -146e-4 -41e-4 -246e-4 -47e-4 -297e-4 248e-4 -8e-4 -205e-4 -229e-4 12e-4 -74e-4 171e-4 -162e-4 149e-4 99e-4 -196e-4 -175e-4 -234e-4 -275e-4 -281e-4 239e-4 7e-4 -222e-4 -39e-4 170e-4 -185e-4 49e-4 287e-4 -25e-4 194e-4 235e-4 24e-4 -175e-4 260e-4 -228e-4 -257e-4 -67e-4 197e-4 186e-4 -84e-4 94e-4 285e-4 182e-4 77e-4 -271e-4 215e-4 78e-4 -43e-4 246e-4 -106e-4 -23e-4 -114e-4 249e-4 213e-4 -95e-4 2e-4 -291e-4 -13e-4 -62e-4 234e-4 -176e-4 86e-4 142e-4 -148e-4 -55e-4 71e-4 -94e-4 162e-4 13e-4 280e-4 -149e-4 272e-4 154e-4 100e-4 177e-4 -295e-4 126e-4 -183e-4 218e-4 -205e-4 145e-4 55e-4 -273e-4 106e-4 299e-4 235e-4 -166e-4 -66e-4 255e-4 -228e-4 9e-4 244e-4 -210e-4 -277e-4 288e-4 94e-4 250e-4 55e-4 85e-4 245e-4 201e-4 -207e-4 -159e-4 42e-4 -230e-4 44e-4 238e-4 -164e-4 -13e-4 249e-4 -114e-4 225e-4 295e-4 -139e-4 -63e-4 -298e-4 -167e-4 -15e-4 140e-4 -48e-4 -295e-4 52e-4 256e-4 70e-4 -161e-4 32e-4 -67e-4 -210e-4 -128e-4 1
150e-4 86e-4 184e-4 -80e-4 135e-4 127e-4 -11e-4 118e-4 120e-4 -182e-4 73e-4 -47e-4 266e-4 -177e-4 -237e-4 194e-4 -22e-4 190e-4 136e-4 -108e-4 -74e-4 -122e-4 -82e-4 -120e-4 182e-4 227e-4 189e-4 -127e-4 -224e-4 104e-4 8e-4 248e-4 -186e-4 132e-4 165e-4 -276e-4 -40e-4 70e-4 -66e-4 111e-4 -287e-4 -165e-4 261e-4 187e-4 -237e-4 37e-4 132e-4 54e-4 61e-4 -109e-4 -222e-4 73e-4 -218e-4 -243e-4 -263e-4 -171e-4 -3e-4 -135e-4 -85e-4 -93e-4 -166e-4 267e-4 98e-4 106e-4 41e-4 242e-4 144e-4 -227e-4 300e-4 100e-4 65e-4 -151e-4 -150e-4 -177e-4 -63e-4 22e-4 166e-4 231e-4 91e-4 56e-4 -75e-4 222e-4 -166e-4 -118e-4 -120e-4 -25e-4 1e-4 -59e-4 -68e-4 187e-4 -141e-4 -132e-4 58e-4 -151e-4 -24e-4 177e-4 -7e-4 -143e-4 -247e-4 -23e-4 0e-4 1e-4 -67e-4 -204e-4 282e-4 41e-4 -147e-4 -216e-4 -11e-4 -9e-4 -18e-4 206e-4 38e-4 43e-4 129e-4 157e-4 -294e-4 -263e-4 7e-4 -257e-4 93e-4 135e-4 -160e-4 240e-4 0e-4 -181e-4 131e-4 195e-4 112e-4 -173e-4 201e-4 -194e-4 -232e-4 286e-4 127e-4 161e-4 13e-4 -57e-4 265e-4 -25e-4 -271e-4 -21e-4 -164e-4 -2e-4 170e-4 -154e-4 -6e-4 154e-4 -133e-4 137e-4 7e-4 -25e-4 -91e-4 -131e-4 -57e-4 -179e-4 103e-4 -283e-4 201e-4 291e-4 -146e-4 97e-4 13e-4 -49e-4 76e-4 1
-150e-4 -136e-4 261e-4 124e-4 162e-4 81e-4 -171e-4 255e-4 191e-4 1e-4 -23e-4 126e-4 268e-4 159e-4 139e-4 49e-4 -155e-4 79e-4 -274e-4 214e-4 -7e-4 -187e-4 31e-4 -57e-4 86e-4 -286e-4 -70e-4 4e-4 -171e-4 50e-4 -109e-4 94e-4 195e-4 -120e-4 -179e-4 159e-4 -103e-4 186e-4 -180e-4 -230e-4 -211e-4 73e-4 188e-4 284e-4 21e-4 262e-4 163e-4 139e-4 81e-4 -114e-4 -79e-4 85e-4 207e-4 -228e-4 250e-4 209e-4 45e-4 254e-4 -291e-4 29e-4 124e-4 -209e-4 60e-4 81e-4 -172e-4 -183e-4 -16e-4 231e-4 -92e-4 114e-4 -163e-4 264e-4 11e-4 25e-4 239e-4 278e-4 -159e-4 -231e-4 -86e-4 76e-4 185e-4 -204e-4 -252e-4 -241e-4 87e-4 -123e-4 -44e-4 212e-4 210e-4 235e-4 299e-4 -127e-4 86e-4 253e-4 -159e-4 -177e-4 149e-4 -171e-4 -246e-4 -221e-4 173e-4 -158e-4 -80e-4 256e-4 -126e-4 -208e-4 -113e-4 16e-4 -42e-4 150e-4 175e-4 211e-4 -246e-4 211e-4 -2e-4 32e-4 -141e-4 191e-4 -40e-4 -63e-4 159e-4 54e-4 -257e-4 103e-4 15e-4 -10e-4 230e-4 102e-4 287e-4 47e-4 202e-4 -68e-4 158e-4 -82e-4 -35e-4 58e-4 -63e-4 -143e-4 -62e-4 291e-4 -110e-4 198e-4 -169e-4 -10e-4 256e-4 -166e-4 69e-4 229e-4 298e-4 -124e-4 3e-4 223e-4 130e-4 -276e-4 135e-4 48e-4 32e-4 150e-4 -9e-4 -13e-4 -7e-4 227e-4 7e-4 -235e-4 -241e-4 213e-4 1
-192e-4 194e-4 -224e-4 46e-4 206e-4 217e-4 -131e-4 65e-4 -150e-4 162e-4 236e-4 -170e-4 -236e-4 -31e-4 -164e-4 -259e-4 -163e-4 -175e-4 -123e-4 -42e-4 -299e-4 -164e-4 295e-4 -250e-4 261e-4 257e-4 -240e-4 -127e-4 -85e-4 272e-4 -48e-4 -27e-4 86e-4 -151e-4 42e-4 -57e-4 145e-4 278e-4 168e-4 -245e-4 197e-4 13e-4 -86e-4 -200e-4 -132e-4 30e-4 278e-4 243e-4 -174e-4 -203e-4 115e-4 21e-4 71e-4 -231e-4 -171e-4 -123e-4 -228e-4 83e-4 -273e-4 -117e-4 -29e-4 -230e-4 257e-4 31e-4 120e-4 -161e-4 -123e-4 181e-4 -173e-4 180e-4 -53e-4 -110e-4 105e-4 84e-4 -92e-4 -176e-4 -163e-4 49e-4 259e-4 229e-4 -295e-4 -97e-4 -204e-4 266e-4 7e-4 -167e-4 -80e-4 215e-4 254e-4 89e-4 156e-4 -260e-4 242e-4 112e-4 107e-4 88e-4 219e-4 173e-4 -143e-4 265e-4 -78e-4 -30e-4 32e-4 -25e-4 -251e-4 23e-4 113e-4 227e-4 -237e-4 220e-4 281e-4 205e-4 -190e-4 -60e-4 -90e-4 -153e-4 -276e-4 -113e-4 -297e-4 141e-4 286e-4 -21e-4 -16e-4 -299e-4 -196e-4 -246e-4 291e-4 86e-4 -112e-4 253e-4 -41e-4 -276e-4 116e-4 207e-4 -124e-4 -2e-4 -27e-4 -131e-4 209e-4 64e-4 -51e-4 -37e-4 -69e-4 50e-4 -80e-4 168e-4 -252e-4 -27e-4 54e-4 208e-4 -99e-4 -85e-4 139e-4 -115e-4 31e-4 192e-4 -278e-4 163e-4 266e-4 147e-4 -36e-4 -94e-4 266e-4 49e-4 -119e-4 152e-4 289e-4 1
15e-4 -114e-4 132e-4 -79e-4 -106e-4 -240e-4 -218e-4 -99e-4 -129e-4 69e-4 116e-4 -71e-4 -90e-4 -300e-4 150e-4 71e-4 222e-4 284e-4 -262e-4 -2e-4 216e-4 233e-4 -143e-4 -182e-4 -69e-4 224e-4 -211e-4 -137e-4 126e-4 148e-4 -199e-4 283e-4 42e-4 -284e-4 234e-4 15e-4 -238e-4 131e-4 20e-4 217e-4 277e-4 -43e-4 278e-4 -144e-4 97e-4 -116e-4 80e-4 31e-4 -161e-4 -172e-4 248e-4 191e-4 184e-4 101e-4 113e-4 -118e-4 -20e-4 171e-4 97e-4 46e-4 -155e-4 79e-4 -226e-4 -155e-4 -278e-4 -189e-4 223e-4 -61e-4 -25e-4 -11e-4 -94e-4 -286e-4 286e-4 -290e-4 105e-4 -247e-4 148e-4 -231e-4 160e-4 -152e-4 19e-4 250e-4 -189e-4 -139e-4 -126e-4 -224e-4 237e-4 -183e-4 -189e-4 -145e-4 234e-4 -294e-4 209e-4 283e-4 -200e-4 54e-4 -156e-4 -283e-4 218e-4 -271e-4 35e-4 208e-4 293e-4 -110e-4 -140e-4 209e-4 -176e-4 -35e-4 -139e-4 44e-4 60e-4 -68e-4 218e-4 -202e-4 -300e-4 189e-4 -132e-4 -33e-4 -243e-4 246e-4 -188e-4 300e-4 253e-4 -18e-4 22e-4 -5e-4 48e-4 69e-4 -18e-4 -135e-4 -3e-4 87e-4 105e-4 -100e-4 54e-4 -234e-4 150e-4 -277e-4 177e-4 17e-4 -222e-4 262e-4 113e-4 -20e-4 237e-4 -31e-4 -89e-4 175e-4 158e-4 -63e-4 158e-4 -293e-4 137e-4 2e-4 -13e-4 -239e-4 -263e-4 -84e-4 138e-4 -21e-4 -53e-4 155e-4 58e-4 36e-4 117e-4 -1e-4 232e-4 -299e-4 1
-26e-4 -110e-4 -18e-4 -294e-4 -228e-4 -153e-4 -136e-4 183e-4 297e-4 -194e-4 9e-4 -20e-4 107e-4 32e-4 -178e-4 -207e-4 -181e-4 -144e-4 70e-4 -227e-4 -197e-4 -48e-4 261e-4 22e-4 -264e-4 -82e-4 -72e-4 57e-4 -157e-4 -236e-4 -172e-4 218e-4 -181e-4 -57e-4 -157e-4 -98e-4 188e-4 -35e-4 105e-4 65e-4 241e-4 -202e-4 51e-4 277e-4 -299e-4 -90e-4 -103e-4 -30e-4 235e-4 -118e-4 -207e-4 188e-4 -176e-4 -277e-4 -149e-4 113e-4 -2e-4 -28e-4 -240e-4 -188e-4 -61e-4 1e-4 -273e-4 26e-4 -274e-4 190e-4 -139e-4 -104e-4 -120e-4 131e-4 -154e-4 167e-4 155e-4 -168e-4 58e-4 -182e-4 -255e-4 -249e-4 -148e-4 280e-4 71e-4 93e-4 -217e-4 40e-4 26e-4 72e-4 -213e-4 -251e-4 -24e-4 -164e-4 248e-4 198e-4 -26e-4 -33e-4 249e-4 -217e-4 -145e-4 51e-4 -164e-4 -65e-4 150e-4 136e-4 251e-4 -205e-4 -45e-4 -40e-4 183e-4 274e-4 84e-4 -50e-4 -279e-4 -46e-4 296e-4 117e-4 125e-4 46e-4 -254e-4 -196e-4 -277e-4 -298e-4 -39e-4 98e-4 -188e-4 69e-4 -100e-4 119e-4 -231e-4 214e-4 181e-4 -161e-4 -104e-4 -239e-4 -204e-4 256e-4 250e-4 75e-4 72e-4 -204e-4 191e-4 -2e-4 51e-4 -282e-4 155e-4 -278e-4 -111e-4 -299e-4 -237e-4 278e-4 270e-4 -237e-4 256e-4 -27e-4 -46e-4 -128e-4 297e-4 -249e-4 131e-4 255e-4 -257e-4 222e-4 17e-4 32e-4 260e-4 -105e-4 -280e-4 99e-4 261e-4 102e-4 -192e-4 1
228e-4 -251e-4 230e-4 133e-4 77e-4 -279e-4 -99e-4 75e-4 151e-4 -291e-4 -170e-4 88e-4 295e-4 203e-4 99e-4 -201e-4 29e-4 -280e-4 -94e-4 -197e-4 13e-4 -268e-4 148e-4 -147e-4 -294e-4 270e-4 260e-4 172e-4 -209e-4 -137e-4 88e-4 248e-4 180e-4 0e-4 -57e-4 50e-4 -126e-4 103e-4 9e-4 289e-4 -172e-4 -59e-4 48e-4 -232e-4 184e-4 1e-4 -184e-4 90e-4 147e-4 -68e-4 -46e-4 -71e-4 179e-4 -73e-4 41e-4 84e-4 170e-4 198e-4 -99e-4 -218e-4 -169e-4 272e-4 247e-4 79e-4 -286e-4 -122e-4 -90e-4 290e-4 -246e-4 -196e-4 -69e-4 -267e-4 148e-4 41e-4 233e-4 2e-4 -94e-4 -271e-4 -88e-4 288e-4 80e-4 49e-4 209e-4 290e-4 52e-4 -193e-4 236e-4 -245e-4 -202e-4 117e-4 129e-4 -276e-4 -100e-4 88e-4 -207e-4 254e-4 272e-4 177e-4 144e-4 -181e-4 -90e-4 -230e-4 -40e-4 -204e-4 293e-4 -122e-4 -252e-4 -164e-4 -74e-4 281e-4 -193e-4 274e-4 -104e-4 -8e-4 -90e-4 -7e-4 276e-4 139e-4 -33e-4 -124e-4 108e-4 20e-4 -298e-4 77e-4 104e-4 -179e-4 -268e-4 -47e-4 -110e-4 -122e-4 -13e-4 4e-4 236e-4 -169e-4 225e-4 78e-4 -150e-4 165e-4 167e-4 58e-4 182e-4 -66e-4 -38e-4 -118e-4 20e-4 204e-4 -279e-4 164e-4 112e-4 -145e-4 145e-4 258e-4 44e-4 -130e-4 -300e-4 225e-4 223e-4 121e-4 -218e-4 -90e-4 -295e-4 -242e-4 -200e-4 -172e-4 -189e-4 -47e-4 -109e-4 244e-4 123e-4 -40e-4 1
-246e-4 -32e-4 -241e-4 -112e-4 77e-4 27e-4 216e-4 -139e-4 292e-4 190e-4 45e-4 -143e-4 -243e-4 223e-4 -224e-4 75e-4 300e-4 -3e-4 182e-4 1e-4 162e-4 -78e-4 -233e-4 -163e-4 -89e-4 194e-4 -19e-4 -10e-4 296e-4 -260e-4 227e-4 -182e-4 -112e-4 74e-4 7e-4 -143e-4 -77e-4 -285e-4 -31e-4 286e-4 106e-4 146e-4 52e-4 158e-4 94e-4 -172e-4 96e-4 -95e-4 160e-4 -241e-4 -9e-4 -29e-4 -35e-4 -260e-4 284e-4 -99e-4 88e-4 175e-4 -62e-4 251e-4 -64e-4 -41e-4 -166e-4 275e-4 44e-4 -256e-4 -290e-4 202e-4 -178e-4 -145e-4 -156e-4 -266e-4 219e-4 -14e-4 9e-4 -294e-4 233e-4 -291e-4 -79e-4 112e-4 293e-4 -188e-4 64e-4 137e-4 220e-4 -170e-4 -83e-4 -220e-4 -199e-4 157e-4 148e-4 -221e-4 229e-4 -282e-4 223e-4 -77e-4 -190e-4 -263e-4 -294e-4 -123e-4 199e-4 195e-4 -30e-4 184e-4 13e-4 137e-4 4e-4 -284e-4 276e-4 113e-4 73e-4 203e-4 -38e-4 -69e-4 219e-4 26e-4 58e-4 -121e-4 -283e-4 -207e-4 91e-4 71e-4 -24e-4 176e-4 98e-4 -63e-4 23e-4 -58e-4 145e-4 -138e-4 -204e-4 -125e-4 278e-4 -188e-4 149e-4 -120e-4 -169e-4 -280e-4 37e-4 -103e-4 -292e-4 4e-4 -236e-4 -82e-4 275e-4 -240e-4 -116e-4 20e-4 -37e-4 -280e-4 37e-4 190e-4 45e-4 71e-4 -226e-4 292e-4 70e-4 -19e-4 215e-4 279e-4 -119e-4 28e-4 -256e-4 -57e-4 -230e-4 5e-4 268e-4 -190e-4 203e-4 199e-4 62e-4 1
-99e-4 276e-4 130e-4 -94e-4 -72e-4 292e-4 -124e-4 -56e-4 165e-4 -89e-4 -256e-4 297e-4 -101e-4 70e-4 -51e-4 -99e-4 212e-4 -154e-4 -107e-4 291e-4 -276e-4 -24e-4 -219e-4 -284e-4 262e-4 286e-4 62e-4 240e-4 -299e-4 -288e-4 -225e-4 -15e-4 -118e-4 249e-4 -197e-4 134e-4 -104e-4 -3e-4 100e-4 220e-4 18e-4 -255e-4 117e-4 127e-4 -120e-4 176e-4 222e-4 -15e-4 -167e-4 -270e-4 -42e-4 -232e-4 179e-4 -78e-4 146e-4 108e-4 -32e-4 -200e-4 -105e-4 -114e-4 36e-4 -211e-4 -277e-4 -109e-4 281e-4 -222e-4 -63e-4 -179e-4 -9e-4 77e-4 -184e-4 -219e-4 20e-4 -275e-4 -106e-4 -99e-4 63e-4 224e-4 -285e-4 93e-4 -11e-4 -26e-4 180e-4 -151e-4 -261e-4 109e-4 182e-4 181e-4 -293e-4 259e-4 -99e-4 -183e-4 222e-4 -15e-4 165e-4 -152e-4 -115e-4 187e-4 -69e-4 -180e-4 294e-4 -172e-4 275e-4 39e-4 -93e-4 17e-4 140e-4 123e-4 130e-4 -128e-4 253e-4 161e-4 -48e-4 -276e-4 95e-4 -272e-4 -86e-4 -129e-4 -166e-4 158e-4 228e-4 -84e-4 -2e-4 156e-4 264e-4 -111e-4 230e-4 -95e-4 -13e-4 -121e-4 -125e-4 225e-4 242e-4 -225e-4 -277e-4 231e-4 98e-4 -30e-4 -275e-4 -110e-4 3e-4 237e-4 -13e-4 129e-4 276e-4 -222e-4 65e-4 -239e-4 243e-4 78e-4 134e-4 -184e-4 158e-4 55e-4 173e-4 56e-4 122e-4 -229e-4 -257e-4 37e-4 276e-4 -139e-4 -11e-4 -76e-4 -170e-4 -143e-4 -300e-4 226e-4 292e-4 152e-4 -274e-4 -88e-4 1
137e-4 -139e-4 208e-4 -204e-4 -198e-4 -41e-4 91e-4 -82e-4 164e-4 -222e-4 129e-4 89e-4 134e-4 -7e-4 185e-4 174e-4 89e-4 291e-4 250e-4 281e-4 -175e-4 52e-4 -255e-4 197e-4 -59e-4 78e-4 -85e-4 -183e-4 85e-4 93e-4 -196e-4 108e-4 116e-4 -105e-4 -115e-4 -246e-4 -234e-4 137e-4 -256e-4 81e-4 115e-4 -131e-4 -217e-4 -154e-4 228e-4 -158e-4 -143e-4 -145e-4 93e-4 166e-4 181e-4 173e-4 277e-4 78e-4 -33e-4 -246e-4 185e-4 89e-4 92e-4 86e-4 212e-4 -195e-4 -228e-4 194e-4 -2e-4 -257e-4 163e-4 -189e-4 -16e-4 293e-4 -122e-4 -272e-4 190e-4 -265e-4 -87e-4 203e-4 -269e-4 248e-4 204e-4 45e-4 201e-4 1e-4 173e-4 213e-4 75e-4 -126e-4 21e-4 41e-4 110e-4 8e-4 -260e-4 265e-4 -290e-4 -11e-4 198e-4 224e-4 -2e-4 -84e-4 105e-4 -251e-4 48e-4 116e-4 295e-4 263e-4 -162e-4 251e-4 233e-4 -152e-4 -162e-4 73e-4 -219e-4 274e-4 -245e-4 133e-4 167e-4 163e-4 260e-4 264e-4 147e-4 246e-4 -214e-4 256e-4 280e-4 -286e-4 -296e-4 -70e-4 -89e-4 -185e-4 34e-4 82e-4 270e-4 221e-4 63e-4 2e-4 -225e-4 83e-4 -144e-4 239e-4 -247e-4 -231e-4 179e-4 251e-4 224e-4 -30e-4 59e-4 -87e-4 -117e-4 -45e-4 -148e-4 176e-4 149e-4 -296e-4 26e-4 91e-4 129e-4 -210e-4 150e-4 117e-4 130e-4 241e-4 -251e-4 -102e-4 282e-4 -141e-4 107e-4 -264e-4 118e-4 -238e-4 -169e-4 122e-4 192e-4 -13e-4 134e-4 1
-262e-4 163e-4 -242e-4 111e-4 -220e-4 291e-4 -227e-4 271e-4 137e-4 20e-4 -143e-4 -203e-4 -4e-4 -8e-4 -31e-4 -62e-4 -296e-4 -172e-4 130e-4 -7e-4 -212e-4 255e-4 53e-4 21e-4 -158e-4 -202e-4 -252e-4 -236e-4 179e-4 226e-4 115e-4 -100e-4 283e-4 190e-4 -157e-4 -277e-4 -120e-4 -280e-4 47e-4 92e-4 30e-4 104e-4 66e-4 84e-4 238e-4 -33e-4 -134e-4 175e-4 94e-4 19e-4 3e-4 75e-4 -62e-4 -259e-4 85e-4 -37e-4 -208e-4 -147e-4 232e-4 216e-4 -47e-4 75e-4 239e-4 -18e-4 199e-4 80e-4 -177e-4 81e-4 -262e-4 -293e-4 -91e-4 53e-4 292e-4 85e-4 -288e-4 -170e-4 181e-4 -252e-4 6e-4 -200e-4 -39e-4 93e-4 57e-4 288e-4 -42e-4 52e-4 255e-4 193e-4 52e-4 121e-4 -45e-4 -90e-4 270e-4 -101e-4 -58e-4 -284e-4 111e-4 -215e-4 -118e-4 -86e-4 268e-4 -295e-4 -43e-4 -151e-4 168e-4 262e-4 -44e-4 -228e-4 -146e-4 -71e-4 283e-4 -19e-4 -131e-4 -206e-4 265e-4 4e-4 128e-4 274e-4 -46e-4 -38e-4 -62e-4 -103e-4 -206e-4 -284e-4 -69e-4 -144e-4 -246e-4 -74e-4 -104e-4 -190e-4 -52e-4 201e-4 -207e-4 -12e-4 158e-4 248e-4 177e-4 148e-4 248e-4 297e-4 158e-4 -158e-4 50e-4 17e-4 -170e-4 -193e-4 -160e-4 -171e-4 -1e-4 226e-4 -70e-4 136e-4 89e-4 -120e-4 120e-4 -124e-4 193e-4 -244e-4 -218e-4 145e-4 120e-4 -197e-4 -9e-4 -264e-4 -78e-4 -247e-4 299e-4 -264e-4 -122e-4 268e-4 100e-4 35e-4 -55e-4 200e-4 1
213e-4 -53e-4 73e-4 174e-4 36e-4 295e-4 -77e-4 -121e-4 -162e-4 260e-4 -184e-4 147e-4 31e-4 -241e-4 -191e-4 186e-4 -129e-4 98e-4 -27e-4 53e-4 104e-4 -298e-4 118e-4 206e-4 188e-4 296e-4 62e-4 -46e-4 -107e-4 200e-4 232e-4 14e-4 -179e-4 -130e-4 182e-4 -43e-4 -217e-4 -198e-4 88e-4 24e-4 -279e-4 -214e-4 48e-4 -261e-4 268e-4 -93e-4 264e-4 -217e-4 121e-4 -98e-4 -196e-4 20e-4 171e-4 192e-4 -199e-4 298e-4 147e-4 219e-4 48e-4 -207e-4 -82e-4 253e-4 283e-4 96e-4 -119e-4 263e-4 66e-4 -139e-4 -248e-4 169e-4 -224e-4 -122e-4 -68e-4 -105e-4 -30e-4 -299e-4 148e-4 222e-4 229e-4 -71e-4 42e-4 56e-4 188e-4 84e-4 -243e-4 -67e-4 -115e-4 -25e-4 -216e-4 2e-4 120e-4 270e-4 102e-4 -61e-4 -294e-4 233e-4 -103e-4 -140e-4 -176e-4 -278e-4 164e-4 18e-4 274e-4 -223e-4 0e-4 -245e-4 -75e-4 296e-4 -289e-4 -219e-4 -188e-4 -229e-4 237e-4 -64e-4 213e-4 -187e-4 170e-4 75e-4 -44e-4 276e-4 229e-4 -127e-4 -205e-4 -21e-4 -213e-4 242e-4 -297e-4 -236e-4 110e-4 -246e-4 178e-4 158e-4 198e-4 -254e-4 -247e-4 -148e-4 -273e-4 -194e-4 101e-4 -138e-4 -214e-4 -20e-4 88e-4 150e-4 -255e-4 204e-4 -274e-4 -169e-4 -52e-4 -9e-4 -156e-4 -282e-4 101e-4 204e-4 -270e-4 -58e-4 170e-4 -123e-4 66e-4 -264e-4 270e-4 -197e-4 183e-4 54e-4 -164e-4 80e-4 223e-4 67e-4 62e-4 -80e-4 -229e-4 -130e-4 44e-4 250e-4 156e-4 1
-145e-4 -34e-4 -297e-4 200e-4 -173e-4 -21e-4 162e-4 -104e-4 -215e-4 -298e-4 -83e-4 286e-4 55e-4 -129e-4 83e-4 208e-4 158e-4 137e-4 -162e-4 21e-4 211e-4 100e-4 -84e-4 -201e-4 -254e-4 63e-4 124e-4 -206e-4 -28e-4 247e-4 284e-4 22e-4 -295e-4 57e-4 -277e-4 -199e-4 -137e-4 -64e-4 279e-4 -261e-4 -170e-4 127e-4 251e-4 268e-4 -145e-4 134e-4 73e-4 229e-4 11e-4 -117e-4 -32e-4 -242e-4 24e-4 107e-4 82e-4 -259e-4 -240e-4 -297e-4 33e-4 133e-4 -187e-4 -113e-4 185e-4 -278e-4 47e-4 -196e-4 60e-4 278e-4 45e-4 -147e-4 -129e-4 -240e-4 -129e-4 17e-4 207e-4 176e-4 -148e-4 196e-4 -268e-4 53e-4 53e-4 42e-4 45e-4 -260e-4 -196e-4 114e-4 117e-4 210e-4 175e-4 -86e-4 -95e-4 -189e-4 -254e-4 244e-4 -244e-4 193e-4 -43e-4 -59e-4 239e-4 253e-4 -218e-4 94e-4 247e-4 227e-4 47e-4 -198e-4 262e-4 -64e-4 102e-4 0e-4 55e-4 133e-4 -286e-4 -253e-4 -37e-4 -177e-4 39e-4 221e-4 -169e-4 47e-4 -243e-4 300e-4 -200e-4 81e-4 31e-4 286e-4 184e-4 -14e-4 -41e-4 -120e-4 190e-4 17e-4 -113e-4 -298e-4 -87e-4 -128e-4 -145e-4 -16e-4 197e-4 -204e-4 289e-4 206e-4 -14e-4 -142e-4 -116e-4 -274e-4 -241e-4 -266e-4 211e-4 -116e-4 80e-4 -76e-4 270e-4 -83e-4 -271e-4 272e-4 254e-4 245e-4 -18e-4 -67e-4 198e-4 295e-4 247e-4 -257e-4 -196e-4 -207e-4 28e-4 161e-4 187e-4 -54e-4 139e-4 -84e-4 -280e-4 -166e-4 -107e-4 -136e-4 1
-23e-4 -277e-4 83e-4 167e-4 -10e-4 2e-4 82e-4 -152e-4 209e-4 34e-4 148e-4 56e-4 -300e-4 -110e-4 -260e-4 232e-4 -191e-4 144e-4 -148e-4 126e-4 33e-4 -9e-4 276e-4 -132e-4 -137e-4 196e-4 132e-4 -245e-4 -110e-4 -166e-4 67e-4 -186e-4 100e-4 131e-4 -10e-4 292e-4 46e-4 -122e-4 104e-4 -28e-4 186e-4 116e-4 -68e-4 -76e-4 102e-4 292e-4 -52e-4 -166e-4 -229e-4 58e-4 129e-4 204e-4 -105e-4 272e-4 13e-4 276e-4 -61e-4 230e-4 234e-4 66e-4 -207e-4 -108e-4 -266e-4 -170e-4 136e-4 -136e-4 291e-4 206e-4 172e-4 -193e-4 162e-4 -120e-4 -75e-4 269e-4 23e-4 251e-4 235e-4 -106e-4 -180e-4 -5e-4 210e-4 -59e-4 -292e-4 -1e-4 26e-4 5e-4 -105e-4 -113e-4 185e-4 55e-4 -76e-4 163e-4 -117e-4 191e-4 123e-4 142e-4 -229e-4 139e-4 -256e-4 280e-4 -171e-4 209e-4 -179e-4 11e-4 10e-4 68e-4 140e-4 126e-4 -4e-4 108e-4 210e-4 206e-4 -155e-4 -31e-4 55e-4 106e-4 -254e-4 9e-4 -151e-4 9e-4 14e-4 -127e-4 -265e-4 89e-4 -220e-4 269e-4 296e-4 -32e-4 223e-4 -113e-4 144e-4 111e-4 -245e-4 269e-4 157e-4 -121e-4 164e-4 233e-4 203e-4 -249e-4 13e-4 194e-4 -178e-4 -215e-4 93e-4 -214e-4 148e-4 80e-4 -73e-4 130e-4 31e-4 -214e-4 86e-4 54e-4 223e-4 -217e-4 228e-4 -246e-4 -73e-4 141e-4 -223e-4 273e-4 -262e-4 -110e-4 -85e-4 123e-4 -194e-4 97e-4 -77e-4 -89e-4 143e-4 244e-4 166e-4 241e-4 38e-4 -56e-4 65e-4 1
-259e-4 179e-4 267e-4 -268e-4 -8e-4 172e-4 260e-4 -104e-4 25e-4 273e-4 -17e-4 18e-4 -280e-4 50e-4 61e-4 212e-4 33e-4 209e-4 -72e-4 30e-4 -92e-4 -10e-4 36e-4 84e-4 188e-4 -135e-4 -60e-4 201e-4 291e-4 123e-4 276e-4 32e-4 207e-4 29e-4 -239e-4 -146e-4 166e-4 127e-4 261e-4 -241e-4 284e-4 -160e-4 53e-4 143e-4 -30e-4 -73e-4 -272e-4 140e-4 -114e-4 -115e-4 -59e-4 210e-4 -81e-4 -163e-4 261e-4 -127e-4 205e-4 -149e-4 -281e-4 297e-4 -266e-4 190e-4 -151e-4 -107e-4 140e-4 -51e-4 164e-4 -146e-4 -36e-4 86e-4 -45e-4 -167e-4 -149e-4 -201e-4 201e-4 -25e-4 195e-4 236e-4 205e-4 -145e-4 154e-4 275e-4 -234e-4 -159e-4 42e-4 298e-4 -269e-4 -208e-4 141e-4 90e-4 285e-4 -297e-4 236e-4 80e-4 14e-4 36e-4 265e-4 -253e-4 -120e-4 -70e-4 -156e-4 162e-4 -287e-4 -58e-4 153e-4 74e-4 -227e-4 -246e-4 73e-4 -291e-4 -63e-4 64e-4 -173e-4 159e-4 238e-4 97e-4 12e-4 185e-4 179e-4 -141e-4 65e-4 -88e-4 -240e-4 -126e-4 104e-4 89e-4 107e-4 -187e-4 64e-4 93e-4 -164e-4 224e-4 -297e-4 177e-4 286e-4 -177e-4 133e-4 -42e-4 -267e-4 89e-4 129e-4 -8e-4 -246e-4 134e-4 83e-4 -26e-4 -272e-4 -33e-4 232e-4 -115e-4 -249e-4 -81e-4 70e-4 -279e-4 -213e-4 134e-4 1e-4 -61e-4 -298e-4 -45e-4 163e-4 -186e-4 29e-4 39e-4 297e-4 214e-4 237e-4 -110e-4 -240e-4 265e-4 19e-4 -49e-4 247e-4 6e-4 -110e-4 -18e-4 238e-4 266e-4 1
57e-4 -82e-4 -101e-4 -269e-4 74e-4 -283e-4 31e-4 233e-4 126e-4 -77e-4 93e-4 -31e-4 -218e-4 76e-4 97e-4 -67e-4 139e-4 -232e-4 -79e-4 228e-4 -62e-4 -109e-4 -106e-4 -287e-4 271e-4 -279e-4 240e-4 -265e-4 -235e-4 81e-4 186e-4 140e-4 -77e-4 197e-4 36e-4 -121e-4 -128e-4 294e-4 -100e-4 53e-4 44e-4 -215e-4 -158e-4 201e-4 -274e-4 -205e-4 -89e-4 67e-4 -98e-4 19e-4 -57e-4 -289e-4 232e-4 -141e-4 -83e-4 12e-4 122e-4 14e-4 -119e-4 -255e-4 49e-4 -84e-4 -63e-4 294e-4 183e-4 287e-4 -131e-4 260e-4 -238e-4 218e-4 276e-4 175e-4 115e-4 101e-4 -256e-4 -23e-4 -212e-4 295e-4 -195e-4 45e-4 290e-4 231e-4 104e-4 7e-4 131e-4 254e-4 209e-4 176e-4 21e-4 89e-4 -275e-4 -70e-4 -252e-4 196e-4 198e-4 54e-4 -8e-4 -60e-4 -101e-4 -187e-4 -110e-4 119e-4 -281e-4 -146e-4 239e-4 -80e-4 196e-4 228e-4 129e-4 -111e-4 17e-4 -67e-4 240e-4 151e-4 -112e-4 105e-4 -142e-4 117e-4 -262e-4 185e-4 -219e-4 -78e-4 -171e-4 241e-4 88e-4 -50e-4 -77e-4 -115e-4 170e-4 -35e-4 264e-4 234e-4 156e-4 -36e-4 220e-4 47e-4 -52e-4 -94e-4 146e-4 -208e-4 298e-4 288e-4 100e-4 -259e-4 -246e-4 -143e-4 -53e-4 113e-4 -88e-4 -21e-4 244e-4 -1e-4 3e-4 154e-4 -98e-4 8e-4 -114e-4 230e-4 -221e-4 95e-4 234e-4 122e-4 11e-4 164e-4 -169e-4 144e-4 270e-4 100e-4 161e-4 9e-4 222e-4 174e-4 4e-4 -66e-4 -174e-4 118e-4 -116e-4 -42e-4 -236e-4 1
229e-4 169e-4 136e-4 183e-4 1e-4 138e-4 196e-4 -183e-4 155e-4 133e-4 8e-4 -139e-4 47e-4 296e-4 -18e-4 138e-4 197e-4 -25e-4 298e-4 155e-4 -108e-4 -135e-4 97e-4 231e-4 -274e-4 208e-4 -41e-4 96e-4 216e-4 -298e-4 3e-4 115e-4 -185e-4 -3e-4 277e-4 -275e-4 250e-4 -140e-4 -10e-4 -262e-4 -238e-4 18e-4 27e-4 84e-4 -80e-4 36e-4 -287e-4 122e-4 38e-4 215e-4 67e-4 20e-4 -48e-4 91e-4 32e-4 224e-4 -165e-4 -220e-4 -259e-4 59e-4 201e-4 23e-4 -52e-4 -134e-4 -221e-4 52e-4 -149e-4 290e-4 -169e-4 -193e-4 200e-4 -202e-4 -155e-4 209e-4 -247e-4 -89e-4 -64e-4 11e-4 -183e-4 -166e-4 275e-4 -222e-4 -185e-4 -48e-4 236e-4 234e-4 -285e-4 -120e-4 -203e-4 139e-4 -197e-4 18e-4 1e-4 -12e-4 -209e-4 186e-4 -137e-4 177e-4 265e-4 67e-4 -172e-4 76e-4 -154e-4 225e-4 100e-4 116e-4 118e-4 159e-4 -152e-4 71e-4 187e-4 -157e-4 -126e-4 -29e-4 -81e-4 97e-4 242e-4 -148e-4 244e-4 -11e-4 -118e-4 -183e-4 -277e-4 -52e-4 249e-4 -122e-4 299e-4 -109e-4 -51e-4 278e-4 174e-4 284e-4 189e-4 -118e-4 220e-4 -191e-4 -45e-4 300e-4 -94e-4 73e-4 31e-4 99e-4 113e-4 51e-4 193e-4 -161e-4 -9e-4 98e-4 -233e-4 134e-4 246e-4 212e-4 -129e-4 242e-4 -27e-4 237e-4 -67e-4 88e-4 149e-4 -118e-4 230e-4 273e-4 240e-4 169e-4 -55e-4 -63e-4 191e-4 -135e-4 91e-4 48e-4 10e-4 -210e-4 291e-4 195e-4 -243e-4 -38e-4 -145e-4 -40e-4 27e-4 213e-4 1
239e-4 110e-4 213e-4 -77e-4 -299e-4 108e-4 -202e-4 172e-4 247e-4 198e-4 -194e-4 0e-4 61e-4 -189e-4 104e-4 232e-4 59e-4 -5e-4 194e-4 267e-4 -116e-4 -147e-4 -54e-4 258e-4 150e-4 -154e-4 290e-4 142e-4 238e-4 -48e-4 -233e-4 -159e-4 143e-4 80e-4 -244e-4 -162e-4 -120e-4 102e-4 233e-4 -87e-4 129e-4 279e-4 99e-4 296e-4 103e-4 288e-4 253e-4 -111e-4 -85e-4 86e-4 135e-4 43e-4 -151e-4 -75e-4 252e-4 209e-4 26e-4 125e-4 -132e-4 290e-4 -290e-4 -193e-4 -99e-4 96e-4 116e-4 -291e-4 -91e-4 -237e-4 -102e-4 273e-4 207e-4 -184e-4 131e-4 -200e-4 -95e-4 26e-4 61e-4 221e-4 64e-4 10e-4 169e-4 194e-4 81e-4 -150e-4 -143e-4 153e-4 -291e-4 83e-4 49e-4 -108e-4 -257e-4 -22e-4 -181e-4 98e-4 -170e-4 268e-4 21e-4 -274e-4 177e-4 -150e-4 284e-4 234e-4 -158e-4 -118e-4 72e-4 -140e-4 -115e-4 65e-4 -123e-4 250e-4 153e-4 199e-4 63e-4 -202e-4 -263e-4 140e-4 7e-4 102e-4 -95e-4 221e-4 -30e-4 -51e-4 -210e-4 223e-4 178e-4 210e-4 -245e-4 170e-4 -26e-4 136e-4 -214e-4 -298e-4 138e-4 147e-4 114e-4 -256e-4 -258e-4 -74e-4 -19e-4 -184e-4 187e-4 27e-4 -15e-4 -76e-4 266e-4 -151e-4 234e-4 179e-4 -231e-4 203e-4 -281e-4 153e-4 259e-4 123e-4 116e-4 221e-4 183e-4 169e-4 186e-4 132e-4 -254e-4 -297e-4 105e-4 -221e-4 -273e-4 -251e-4 -125e-4 226e-4 -186e-4 -299e-4 230e-4 170e-4 -95e-4 -113e-4 -17e-4 255e-4 275e-4 156e-4 293e-4 -291e-4 192e-4 1
-15e-4 266e-4 66e-4 253e-4 -174e-4 121e-4 -283e-4 251e-4 288e-4 226e-4 268e-4 129e-4 122e-4 292e-4 94e-4 240e-4 -187e-4 57e-4 -32e-4 151e-4 217e-4 -196e-4 219e-4 165e-4 -7e-4 -86e-4 127e-4 -34e-4 -199e-4 117e-4 197e-4 -231e-4 -117e-4 72e-4 250e-4 -2e-4 120e-4 191e-4 241e-4 274e-4 18e-4 96e-4 -10e-4 -221e-4 168e-4 232e-4 -243e-4 252e-4 126e-4 -81e-4 90e-4 -39e-4 -95e-4 -291e-4 69e-4 151e-4 120e-4 4e-4 28e-4 55e-4 -126e-4 7e-4 278e-4 196e-4 -126e-4 -283e-4 138e-4 289e-4 273e-4 -64e-4 51e-4 -197e-4 75e-4 41e-4 289e-4 -60e-4 57e-4 -193e-4 -288e-4 -43e-4 244e-4 171e-4 106e-4 210e-4 -288e-4 44e-4 -28e-4 -23e-4 -174e-4 -10e-4 26e-4 45e-4 45e-4 -35e-4 213e-4 -88e-4 139e-4 181e-4 -210e-4 -84e-4 243e-4 -121e-4 278e-4 115e-4 26e-4 -165e-4 -101e-4 214e-4 -65e-4 -165e-4 -232e-4 -275e-4 -184e-4 165e-4 183e-4 -117e-4 -280e-4 165e-4 -30e-4 211e-4 288e-4 -180e-4 -295e-4 -39e-4 -157e-4 -73e-4 175e-4 269e-4 -51e-4 -232e-4 18e-4 -139e-4 -241e-4 87e-4 -154e-4 -170e-4 66e-4 133e-4 -5e-4 142e-4 -209e-4 -236e-4 183e-4 -238e-4 254e-4 216e-4 135e-4 239e-4 66e-4 -152e-4 227e-4 112e-4 -173e-4 -8e-4 52e-4 235e-4 -252e-4 -116e-4 -84e-4 -270e-4 142e-4 -15e-4 92e-4 122e-4 271e-4 122e-4 138e-4 262e-4 278e-4 105e-4 121e-4 70e-4 -181e-4 141e-4 53e-4 -274e-4 -161e-4 -89e-4 -163e-4 -19e-4 -121e-4 57e-4 1
-292e-4 133e-4 300e-4 110e-4 44e-4 -22e-4 -221e-4 -226e-4 -87e-4 104e-4 -28e-4 76e-4 -108e-4 -167e-4 272e-4 -236e-4 -254e-4 -227e-4 -21e-4 88e-4 104e-4 -95e-4 -176e-4 -290e-4 -299e-4 94e-4 -211e-4 -6e-4 -96e-4 72e-4 -131e-4 -153e-4 34e-4 35e-4 25e-4 -133e-4 -118e-4 7e-4 273e-4 227e-4 -33e-4 -278e-4 -67e-4 -220e-4 243e-4 195e-4 53e-4 172e-4 43e-4 75e-4 -241e-4 -198e-4 104e-4 118e-4 -162e-4 -188e-4 -5e-4 -260e-4 246e-4 110e-4 291e-4 62e-4 -30e-4 105e-4 -42e-4 146e-4 -295e-4 -287e-4 -217e-4 187e-4 12e-4 -2e-4 39e-4 15e-4 -71e-4 257e-4 201e-4 80e-4 237e-4 37e-4 -159e-4 -231e-4 -216e-4 -223e-4 -241e-4 -116e-4 136e-4 287e-4 128e-4 207e-4 267e-4 99e-4 -119e-4 -193e-4 111e-4 259e-4 -70e-4 81e-4 -228e-4 95e-4 -277e-4 6e-4 217e-4 -79e-4 -37e-4 -195e-4 138e-4 22e-4 273e-4 -137e-4 -80e-4 -169e-4 281e-4 -300e-4 -40e-4 161e-4 -36e-4 -200e-4 -37e-4 -249e-4 -130e-4 127e-4 -297e-4 -29e-4 -188e-4 221e-4 -70e-4 -79e-4 2e-4 206e-4 -113e-4 72e-4 -104e-4 226e-4 11e-4 140e-4 -230e-4 -90e-4 40e-4 -55e-4 262e-4 -26e-4 125e-4 -139e-4 -21e-4 -59e-4 5e-4 51e-4 92e-4 -207e-4 106e-4 218e-4 295e-4 -164e-4 52e-4 1e-4 -183e-4 -67e-4 107e-4 40e-4 -137e-4 -139e-4 -174e-4 -210e-4 -176e-4 256e-4 -138e-4 -16e-4 42e-4 -37e-4 186e-4 -118e-4 98e-4 -294e-4 113e-4 -282e-4 177e-4 -197e-4 -189e-4 11e-4 259e-4 -41e-4 -63e-4 1
-121e-4 -78e-4 -141e-4 15e-4 201e-4 -103e-4 -175e-4 -125e-4 192e-4 180e-4 129e-4 -112e-4 139e-4 -201e-4 -240e-4 282e-4 -36e-4 33e-4 142e-4 -32e-4 -104e-4 -205e-4 113e-4 68e-4 -122e-4 247e-4 24e-4 -281e-4 71e-4 -171e-4 -193e-4 -264e-4 -100e-4 250e-4 -236e-4 -38e-4 -181e-4 -231e-4 -274e-4 120e-4 27e-4 -152e-4 31e-4 237e-4 83e-4 161e-4 71e-4 129e-4 145e-4 260e-4 63e-4 -93e-4 161e-4 164e-4 -51e-4 -240e-4 100e-4 -164e-4 -128e-4 188e-4 -188e-4 39e-4 -171e-4 -285e-4 -49e-4 8e-4 160e-4 233e-4 245e-4 175e-4 -204e-4 -104e-4 -44e-4 178e-4 -42e-4 259e-4 -252e-4 -25e-4 -60e-4 -253e-4 -188e-4 -288e-4 186e-4 232e-4 144e-4 -112e-4 72e-4 -199e-4 -42e-4 138e-4 -51e-4 -72e-4 41e-4 -64e-4 241e-4 231e-4 23e-4 -46e-4 273e-4 -191e-4 -113e-4 -101e-4 237e-4 78e-4 159e-4 -27e-4 -269e-4 193e-4 -299e-4 -281e-4 58e-4 -116e-4 52e-4 -179e-4 12e-4 -94e-4 -32e-4 117e-4 -289e-4 222e-4 -233e-4 -279e-4 249e-4 -208e-4 8e-4 218e-4 -83e-4 -112e-4 -166e-4 82e-4 236e-4 -72e-4 199e-4 169e-4 -115e-4 -195e-4 -255e-4 19e-4 99e-4 -60e-4 -291e-4 -234e-4 -257e-4 -283e-4 -116e-4 8e-4 194e-4 -27e-4 -261e-4 276e-4 -177e-4 -199e-4 164e-4 -116e-4 -221e-4 24e-4 -242e-4 -148e-4 -193e-4 95e-4 -50e-4 161e-4 284e-4 14e-4 -216e-4 -103e-4 -48e-4 -85e-4 113e-4 -297e-4 68e-4 -119e-4 256e-4 -151e-4 181e-4 259e-4 -19e-4 116e-4 30e-4 -26e-4 199e-4 276e-4 45e-4 139e-4 1
220e-4 -137e-4 -207e-4 -102e-4 -142e-4 -294e-4 -275e-4 -238e-4 137e-4 122e-4 -54e-4 113e-4 136e-4 182e-4 -197e-4 280e-4 87e-4 -38e-4 205e-4 180e-4 -88e-4 35e-4 -144e-4 92e-4 -47e-4 206e-4 209e-4 -229e-4 292e-4 27e-4 -169e-4 -172e-4 275e-4 -231e-4 208e-4 -155e-4 -43e-4 -14e-4 206e-4 67e-4 -251e-4 195e-4 152e-4 49e-4 -105e-4 -281e-4 286e-4 77e-4 -179e-4 28e-4 78e-4 -158e-4 -232e-4 -255e-4 -263e-4 -183e-4 -14e-4 45e-4 -238e-4 164e-4 30e-4 -146e-4 29e-4 141e-4 111e-4 -53e-4 -250e-4 63e-4 -118e-4 -54e-4 144e-4 141e-4 226e-4 -289e-4 -100e-4 218e-4 272e-4 201e-4 -41e-4 -289e-4 -93e-4 -119e-4 151e-4 72e-4 138e-4 -75e-4 179e-4 237e-4 224e-4 -47e-4 -254e-4 -145e-4 164e-4 -144e-4 50e-4 -58e-4 -119e-4 79e-4 -20e-4 -189e-4 -182e-4 239e-4 -120e-4 -279e-4 -149e-4 -44e-4 153e-4 -13e-4 -162e-4 271e-4 106e-4 299e-4 134e-4 -53e-4 232e-4 -109e-4 -114e-4 37e-4 23e-4 -100e-4 -288e-4 -10e-4 -212e-4 65e-4 -144e-4 -141e-4 -212e-4 -251e-4 238e-4 -154e-4 -268e-4 -193e-4 179e-4 232e-4 107e-4 -248e-4 -218e-4 -153e-4 -50e-4 149e-4 180e-4 215e-4 138e-4 249e-4 -184e-4 -79e-4 106e-4 -202e-4 -236e-4 47e-4 11e-4 -44e-4 109e-4 44e-4 -265e-4 -257e-4 -178e-4 -49e-4 -248e-4 -281e-4 -199e-4 152e-4 -210e-4 -255e-4 143e-4 290e-4 -138e-4 136e-4 -233e-4 159e-4 238e-4 -66e-4 -202e-4 -173e-4 -106e-4 -33e-4 -62e-4 -27e-4 44e-4 -285e-4 -147e-4 -100e-4 173e-4 97e-4 105e-4 1
55e-4 -41e-4 247e-4 -180e-4 190e-4 228e-4 -137e-4 -19e-4 -40e-4 154e-4 293e-4 -248e-4 -140e-4 -171e-4 79e-4 -126e-4 23e-4 118e-4 199e-4 245e-4 -291e-4 113e-4 61e-4 45e-4 -107e-4 -294e-4 152e-4 -170e-4 75e-4 40e-4 -210e-4 13e-4 -296e-4 14e-4 205e-4 -196e-4 -120e-4 -221e-4 171e-4 -65e-4 -52e-4 16e-4 -274e-4 -62e-4 90e-4 -254e-4 -245e-4 148e-4 148e-4 16e-4 -148e-4 19e-4 201e-4 -44e-4 -215e-4 -148e-4 -56e-4 -211e-4 66e-4 -47e-4 -156e-4 -193e-4 -298e-4 -277e-4 -241e-4 -136e-4 -185e-4 -238e-4 285e-4 -193e-4 78e-4 -236e-4 -188e-4 291e-4 -45e-4 205e-4 -236e-4 -242e-4 -49e-4 -283e-4 208e-4 -2e-4 219e-4 -52e-4 -158e-4 40e-4 102e-4 -192e-4 222e-4 -45e-4 191e-4 -184e-4 -86e-4 -228e-4 -81e-4 -197e-4 -128e-4 -40e-4 -155e-4 -94e-4 -86e-4 211e-4 -59e-4 141e-4 277e-4 -226e-4 240e-4 -160e-4 -186e-4 12e-4 -215e-4 -200e-4 -136e-4 231e-4 -214e-4 283e-4 -173e-4 -270e-4 81e-4 205e-4 139e-4 111e-4 24e-4 61e-4 236e-4 227e-4 36e-4 152e-4 -270e-4 -205e-4 236e-4 -74e-4 -6e-4 -42e-4 99e-4 -113e-4 -135e-4 -200e-4 48e-4 -35e-4 -288e-4 -205e-4 -27e-4 -184e-4 -82e-4 274e-4 141e-4 196e-4 209e-4 205e-4 -265e-4 -151e-4 20e-4 -19e-4 -239e-4 101e-4 -233e-4 -226e-4 249e-4 58e-4 -283e-4 31e-4 -79e-4 -133e-4 218e-4 57e-4 116e-4 216e-4 -50e-4 2e-4 139e-4 279e-4 106e-4 -275e-4 -36e-4 194e-4 -196e-4 245e-4 -192e-4 -33e-4 70e-4 -156e-4 99e-4 -16e-4 -218e-4 -2e-4 1
239e-4 205e-4 56e-4 -67e-4 146e-4 -34e-4 -86e-4 300e-4 158e-4 70e-4 190e-4 -60e-4 15e-4 -106e-4 295e-4 -213e-4 177e-4 -248e-4 131e-4 -216e-4 -228e-4 200e-4 -13e-4 56e-4 131e-4 94e-4 173e-4 248e-4 226e-4 53e-4 268e-4 -261e-4 161e-4 122e-4 60e-4 -31e-4 -191e-4 -127e-4 -53e-4 -31e-4 -17e-4 108e-4 275e-4 -179e-4 -159e-4 111e-4 -20e-4 -105e-4 -216e-4 128e-4 -214e-4 197e-4 102e-4 -246e-4 -196e-4 -89e-4 151e-4 149e-4 27e-4 243e-4 39e-4 -92e-4 156e-4 -15e-4 104e-4 -234e-4 -102e-4 -50e-4 -212e-4 255e-4 -210e-4 222e-4 201e-4 124e-4 -131e-4 -23e-4 -201e-4 -292e-4 -179e-4 -30e-4 98e-4 171e-4 163e-4 -100e-4 64e-4 -261e-4 -276e-4 88e-4 152e-4 -11e-4 122e-4 66e-4 -64e-4 24e-4 -170e-4 -66e-4 -77e-4 175e-4 -218e-4 300e-4 180e-4 28e-4 -65e-4 -299e-4 -21e-4 225e-4 139e-4 -49e-4 227e-4 162e-4 -71e-4 261e-4 -131e-4 8e-4 100e-4 -107e-4 193e-4 -229e-4 -289e-4 180e-4 195e-4 176e-4 291e-4 141e-4 -201e-4 287e-4 70e-4 79e-4 -42e-4 4e-4 -14e-4 166e-4 280e-4 -191e-4 -26e-4 -201e-4 205e-4 -295e-4 22e-4 199e-4 -40e-4 204e-4 168e-4 -101e-4 -183e-4 109e-4 -206e-4 -35e-4 51e-4 -156e-4 -205e-4 246e-4 -79e-4 73e-4 -3e-4 -24e-4 170e-4 -106e-4 281e-4 -276e-4 -99e-4 54e-4 244e-4 -281e-4 137e-4 -123e-4 -30e-4 161e-4 -85e-4 -229e-4 -118e-4 -102e-4 -173e-4 -208e-4 -32e-4 -247e-4 242e-4 -287e-4 177e-4 267e-4 -198e-4 -165e-4 -223e-4 -212e-4 -57e-4 -97e-4 -266e-4 1
241e-4 85e-4 286e-4 15e-4 -125e-4 209e-4 112e-4 43e-4 237e-4 197e-4 120e-4 -2e-4 -207e-4 -122e-4 199e-4 61e-4 -27e-4 -119e-4 118e-4 -179e-4 177e-4 187e-4 -76e-4 69e-4 -3e-4 123e-4 -193e-4 -218e-4 -208e-4 61e-4 3e-4 201e-4 -78e-4 -97e-4 103e-4 -1e-4 100e-4 221e-4 -41e-4 230e-4 -129e-4 -89e-4 165e-4 -254e-4 233e-4 120e-4 62e-4 -90e-4 279e-4 244e-4 -56e-4 57e-4 39e-4 38e-4 111e-4 300e-4 100e-4 -54e-4 -113e-4 298e-4 -264e-4 167e-4 -285e-4 61e-4 -248e-4 -232e-4 300e-4 -284e-4 153e-4 300e-4 149e-4 -265e-4 113e-4 84e-4 156e-4 -158e-4 -129e-4 207e-4 -112e-4 105e-4 -119e-4 -221e-4 41e-4 -98e-4 -130e-4 -140e-4 86e-4 155e-4 -114e-4 233e-4 -100e-4 207e-4 166e-4 -3e-4 -158e-4 134e-4 -48e-4 191e-4 95e-4 -166e-4 88e-4 164e-4 -121e-4 2e-4 -207e-4 19e-4 -15e-4 183e-4 285e-4 -96e-4 -51e-4 -170e-4 -37e-4 -297e-4 -142e-4 -253e-4 228e-4 106e-4 106e-4 -6e-4 -195e-4 10e-4 -233e-4 31e-4 241e-4 -113e-4 -142e-4 -230e-4 -240e-4 -36e-4 -90e-4 85e-4 -218e-4 134e-4 144e-4 300e-4 13e-4 -242e-4 -215e-4 -68e-4 203e-4 47e-4 281e-4 -277e-4 66e-4 -107e-4 -185e-4 274e-4 -109e-4 -54e-4 164e-4 20e-4 -6e-4 -35e-4 -248e-4 -31e-4 282e-4 223e-4 2e-4 -118e-4 -225e-4 -275e-4 -284e-4 -236e-4 -173e-4 -269e-4 113e-4 57e-4 46e-4 14e-4 -29e-4 -181e-4 -184e-4 -47e-4 77e-4 142e-4 -124e-4 -5e-4 -272e-4 -175e-4 -294e-4 241e-4 296e-4 -81e-4 -169e-4 -189e-4 267e-4 157e-4 1
-107e-4 -74e-4 -43e-4 -147e-4 -258e-4 -244e-4 -49e-4 -95e-4 100e-4 114e-4 189e-4 66e-4 -48e-4 -212e-4 -255e-4 186e-4 -204e-4 113e-4 268e-4 -92e-4 125e-4 27e-4 242e-4 -210e-4 206e-4 141e-4 171e-4 -285e-4 -232e-4 -37e-4 141e-4 -147e-4 287e-4 -274e-4 35e-4 -101e-4 99e-4 -124e-4 -143e-4 131e-4 177e-4 206e-4 -290e-4 -87e-4 70e-4 47e-4 187e-4 -275e-4 -225e-4 -98e-4 -65e-4 -207e-4 -162e-4 -61e-4 -60e-4 226e-4 289e-4 234e-4 56e-4 62e-4 -190e-4 -168e-4 -149e-4 185e-4 220e-4 192e-4 -55e-4 177e-4 -139e-4 -139e-4 -167e-4 -167e-4 -251e-4 -58e-4 297e-4 -263e-4 73e-4 -125e-4 -224e-4 -56e-4 -239e-4 -153e-4 -72e-4 185e-4 225e-4 135e-4 -67e-4 -232e-4 -232e-4 -141e-4 88e-4 201e-4 229e-4 -205e-4 263e-4 241e-4 -190e-4 61e-4 -247e-4 -111e-4 217e-4 -153e-4 73e-4 191e-4 -66e-4 114e-4 250e-4 252e-4 139e-4 -221e-4 -159e-4 157e-4 218e-4 -101e-4 -219e-4 -66e-4 256e-4 -58e-4 150e-4 179e-4 10e-4 -294e-4 -178e-4 -105e-4 -296e-4 -163e-4 214e-4 7e-4 31e-4 24e-4 -146e-4 -276e-4 -182e-4 -31e-4 65e-4 -1e-4 -171e-4 111e-4 176e-4 219e-4 29e-4 -155e-4 -136e-4 31e-4 -101e-4 -96e-4 -131e-4 129e-4 -18e-4 48e-4 -66e-4 288e-4 38e-4 298e-4 -273e-4 29e-4 60e-4 185e-4 22e-4 289e-4 56e-4 -276e-4 239e-4 -297e-4 182e-4 -58e-4 154e-4 149e-4 115e-4 -68e-4 66e-4 -107e-4 72e-4 274e-4 -153e-4 290e-4 55e-4 -82e-4 -13e-4 62e-4 294e-4 46e-4 66e-4 180e-4 -240e-4 28e-4 130e-4 114e-4 177e-4 1
-74e-4 -62e-4 132e-4 -210e-4 -88e-4 5e-4 35e-4 128e-4 40e-4 -23e-4 -274e-4 193e-4 298e-4 212e-4 -212e-4 67e-4 205e-4 -113e-4 -130e-4 155e-4 -21e-4 35e-4 -134e-4 -213e-4 -5e-4 133e-4 -195e-4 284e-4 72e-4 104e-4 43e-4 -134e-4 53e-4 284e-4 -290e-4 -252e-4 60e-4 18e-4 12e-4 -187e-4 -18e-4 120e-4 186e-4 -205e-4 283e-4 136e-4 -69e-4 -14e-4 191e-4 -192e-4 -53e-4 -291e-4 -230e-4 -109e-4 -134e-4 -65e-4 -283e-4 216e-4 -168e-4 73e-4 -212e-4 -56e-4 -161e-4 73e-4 282e-4 -210e-4 -282e-4 251e-4 31e-4 244e-4 61e-4 71e-4 -37e-4 187e-4 257e-4 6e-4 -222e-4 -80e-4 299e-4 195e-4 -262e-4 18e-4 -165e-4 -45e-4 225e-4 126e-4 -212e-4 -46e-4 18e-4 264e-4 142e-4 139e-4 14e-4 147e-4 -173e-4 -61e-4 139e-4 -260e-4 249e-4 -102e-4 -80e-4 226e-4 221e-4 194e-4 208e-4 199e-4 114e-4 -188e-4 -10e-4 214e-4 101e-4 181e-4 -8e-4 222e-4 250e-4 75e-4 36e-4 -201e-4 182e-4 130e-4 -216e-4 -254e-4 213e-4 207e-4 168e-4 -189e-4 -53e-4 -100e-4 90e-4 177e-4 -74e-4 -177e-4 272e-4 76e-4 254e-4 -300e-4 -30e-4 -255e-4 -90e-4 -186e-4 154e-4 -115e-4 180e-4 161e-4 163e-4 -63e-4 -180e-4 97e-4 -243e-4 69e-4 -143e-4 283e-4 -180e-4 -284e-4 -184e-4 -216e-4 -258e-4 198e-4 286e-4 15e-4 151e-4 129e-4 -18e-4 -77e-4 43e-4 79e-4 -191e-4 -199e-4 166e-4 210e-4 -196e-4 -51e-4 -260e-4 190e-4 296e-4 -62e-4 43e-4 -212e-4 296e-4 73e-4 -268e-4 -28e-4 197e-4 -57e-4 244e-4 12e-4 -198e-4 -69e-4 -229e-4 19e-4 1
186e-4 -56e-4 146e-4 201e-4 139e-4 -117e-4 -272e-4 90e-4 -233e-4 -156e-4 181e-4 61e-4 -279e-4 151e-4 186e-4 208e-4 -135e-4 -157e-4 210e-4 -158e-4 160e-4 -108e-4 295e-4 146e-4 245e-4 242e-4 101e-4 -229e-4 251e-4 -98e-4 -99e-4 29e-4 -76e-4 -6e-4 186e-4 -8e-4 236e-4 7e-4 140e-4 139e-4 -5e-4 23e-4 182e-4 170e-4 134e-4 88e-4 168e-4 -94e-4 -105e-4 -112e-4 -83e-4 53e-4 -88e-4 159e-4 120e-4 271e-4 286e-4 -288e-4 123e-4 19e-4 -69e-4 -211e-4 171e-4 218e-4 244e-4 156e-4 -12e-4 224e-4 -113e-4 235e-4 -82e-4 56e-4 181e-4 127e-4 -25e-4 -15e-4 182e-4 124e-4 -40e-4 -165e-4 -245e-4 -164e-4 91e-4 55e-4 -71e-4 -56e-4 -14e-4 -76e-4 99e-4 -71e-4 -284e-4 -212e-4 280e-4 203e-4 176e-4 53e-4 103e-4 136e-4 191e-4 -52e-4 72e-4 42e-4 -244e-4 210e-4 80e-4 -120e-4 -78e-4 28e-4 176e-4 171e-4 -256e-4 -93e-4 141e-4 -30e-4 41e-4 34e-4 -136e-4 -110e-4 76e-4 120e-4 162e-4 -299e-4 89e-4 217e-4 146e-4 138e-4 159e-4 108e-4 -245e-4 -160e-4 113e-4 -35e-4 234e-4 27e-4 64e-4 -291e-4 30e-4 -69e-4 -282e-4 262e-4 -285e-4 298e-4 259e-4 -241e-4 -156e-4 114e-4 -2e-4 280e-4 -267e-4 -165e-4 192e-4 275e-4 278e-4 -203e-4 200e-4 -50e-4 -164e-4 250e-4 283e-4 162e-4 -92e-4 -81e-4 241e-4 246e-4 -105e-4 -10e-4 20e-4 216e-4 71e-4 -201e-4 -247e-4 223e-4 8e-4 108e-4 262e-4 133e-4 -261e-4 97e-4 194e-4 -215e-4 -251e-4 -26e-4 -144e-4 -285e-4 138e-4 36e-4 -230e-4 253e-4 -109e-4 -151e-4 65e-4 1
-94e-4 -43e-4 297e-4 -281e-4 -172e-4 300e-4 237e-4 143e-4 83e-4 -210e-4 236e-4 215e-4 -286e-4 -17e-4 -94e-4 -193e-4 225e-4 224e-4 263e-4 -200e-4 266e-4 224e-4 -188e-4 86e-4 148e-4 249e-4 -219e-4 -258e-4 75e-4 254e-4 84e-4 -194e-4 -140e-4 -23e-4 114e-4 226e-4 92e-4 279e-4 102e-4 214e-4 -7e-4 -102e-4 8e-4 -287e-4 -238e-4 -231e-4 288e-4 -27e-4 -8e-4 -104e-4 24e-4 195e-4 2e-4 -273e-4 -150e-4 -197e-4 244e-4 126e-4 -146e-4 -94e-4 -61e-4 174e-4 33e-4 -265e-4 -276e-4 147e-4 150e-4 -95e-4 -206e-4 -271e-4 -242e-4 113e-4 -33e-4 -202e-4 -167e-4 -230e-4 261e-4 210e-4 211e-4 216e-4 -200e-4 -263e-4 -73e-4 -238e-4 -137e-4 -136e-4 -151e-4 190e-4 66e-4 -137e-4 216e-4 -103e-4 -197e-4 -56e-4 226e-4 -201e-4 261e-4 289e-4 -287e-4 -74e-4 60e-4 188e-4 246e-4 -209e-4 -116e-4 262e-4 47e-4 -22e-4 -129e-4 -80e-4 -79e-4 -229e-4 217e-4 150e-4 -66e-4 -137e-4 -111e-4 -219e-4 -143e-4 43e-4 -82e-4 -33e-4 165e-4 143e-4 -201e-4 215e-4 20e-4 -240e-4 -248e-4 -164e-4 203e-4 248e-4 7e-4 -246e-4 122e-4 -181e-4 -149e-4 293e-4 98e-4 109e-4 217e-4 260e-4 -36e-4 -291e-4 -84e-4 -165e-4 209e-4 193e-4 224e-4 290e-4 -29e-4 -263e-4 73e-4 -65e-4 200e-4 -212e-4 -32e-4 -224e-4 -272e-4 -162e-4 73e-4 225e-4 -229e-4 212e-4 186e-4 184e-4 -15e-4 299e-4 -49e-4 -79e-4 271e-4 -86e-4 222e-4 248e-4 20e-4 -87e-4 -269e-4 -257e-4 -61e-4 -5e-4 -52e-4 208e-4 257e-4 -291e-4 -51e-4 142e-4 -71e-4 -89e-4 153e-4 281e-4 -227e-4 -227e-4 1
-277e-4 -204e-4 -5e-4 -206e-4 -35e-4 -212e-4 -68e-4 240e-4 -36e-4 32e-4 238e-4 -30e-4 51e-4 -209e-4 -26e-4 129e-4 136e-4 -299e-4 127e-4 198e-4 -231e-4 188e-4 -261e-4 220e-4 -142e-4 234e-4 -94e-4 77e-4 -101e-4 114e-4 -37e-4 -180e-4 38e-4 29e-4 80e-4 -126e-4 90e-4 -37e-4 -91e-4 31e-4 234e-4 79e-4 -106e-4 -203e-4 -113e-4 -243e-4 119e-4 -219e-4 -44e-4 244e-4 -83e-4 233e-4 200e-4 -16e-4 285e-4 -226e-4 38e-4 -85e-4 -137e-4 37e-4 -46e-4 -99e-4 -51e-4 148e-4 290e-4 96e-4 70e-4 -258e-4 -259e-4 -164e-4 20e-4 186e-4 -251e-4 81e-4 132e-4 131e-4 -290e-4 -193e-4 -169e-4 274e-4 -284e-4 262e-4 -152e-4 85e-4 121e-4 16e-4 255e-4 -255e-4 -211e-4 -120e-4 -57e-4 221e-4 -116e-4 -42e-4 128e-4 177e-4 19e-4 -205e-4 225e-4 51e-4 18e-4 -180e-4 -182e-4 56e-4 284e-4 88e-4 151e-4 -127e-4 200e-4 -232e-4 105e-4 -41e-4 -269e-4 -188e-4 -248e-4 -231e-4 207e-4 -126e-4 87e-4 73e-4 122e-4 227e-4 223e-4 18e-4 -196e-4 297e-4 216e-4 286e-4 -36e-4 -38e-4 157e-4 73e-4 34e-4 276e-4 112e-4 52e-4 259e-4 -118e-4 -140e-4 -260e-4 84e-4 -57e-4 -58e-4 261e-4 257e-4 260e-4 -91e-4 270e-4 -225e-4 -66e-4 -26e-4 -109e-4 87e-4 273e-4 -202e-4 -248e-4 198e-4 -187e-4 161e-4 90e-4 -139e-4 -67e-4 300e-4 -226e-4 -110e-4 212e-4 67e-4 139e-4 102e-4 222e-4 75e-4 283e-4 -21e-4 -188e-4 139e-4 220e-4 198e-4 -98e-4 278e-4 -19e-4 122e-4 -22e-4 116e-4 -127e-4 -74e-4 -295e-4 -87e-4 -2e-4 199e-4 250e-4 -186e-4 -103e-4 264e-4 1
-186e-4 -262e-4 -8e-4 -55e-4 -148e-4 -274e-4 29e-4 198e-4 18e-4 -263e-4 51e-4 -108e-4 -94e-4 155e-4 -298e-4 -105e-4 -18e-4 267e-4 95e-4 -283e-4 298e-4 -211e-4 195e-4 -152e-4 237e-4 -201e-4 256e-4 -252e-4 101e-4 -200e-4 187e-4 -207e-4 -268e-4 293e-4 -123e-4 -20e-4 180e-4 132e-4 -248e-4 -218e-4 -133e-4 -127e-4 -130e-4 277e-4 -300e-4 151e-4 -169e-4 -78e-4 -292e-4 38e-4 153e-4 -285e-4 15e-4 -180e-4 -271e-4 156e-4 -197e-4 274e-4 237e-4 271e-4 174e-4 262e-4 -228e-4 -17e-4 297e-4 154e-4 59e-4 241e-4 -2e-4 16e-4 120e-4 229e-4 177e-4 -154e-4 236e-4 85e-4 46e-4 -285e-4 -215e-4 -24e-4 -82e-4 -238e-4 -181e-4 -152e-4 161e-4 184e-4 -168e-4 -282e-4 268e-4 84e-4 109e-4 20e-4 -275e-4 29e-4 299e-4 282e-4 -288e-4 147e-4 37e-4 -132e-4 116e-4 -209e-4 -84e-4 93e-4 16e-4 300e-4 -186e-4 -106e-4 -191e-4 107e-4 -110e-4 -23e-4 -18e-4 -43e-4 -204e-4 187e-4 -68e-4 -99e-4 -136e-4 -262e-4 166e-4 -74e-4 -237e-4 170e-4 220e-4 -44e-4 132e-4 32e-4 -273e-4 23e-4 -257e-4 -137e-4 99e-4 -258e-4 48e-4 8e-4 31e-4 -226e-4 112e-4 128e-4 -191e-4 -126e-4 -61e-4 -222e-4 -245e-4 21e-4 -169e-4 9e-4 -182e-4 -134e-4 -144e-4 -264e-4 -76e-4 -6e-4 -6e-4 205e-4 110e-4 -54e-4 -66e-4 87e-4 238e-4 -100e-4 69e-4 62e-4 159e-4 227e-4 101e-4 -83e-4 -266e-4 151e-4 -76e-4 -246e-4 175e-4 -296e-4 214e-4 -62e-4 17e-4 -125e-4 120e-4 36e-4 -168e-4 51e-4 262e-4 -58e-4 155e-4 19e-4 15e-4 -3e-4 -30e-4 218e-4 -41e-4 -251e-4 157e-4 236e-4 1
-26e-4 -48e-4 176e-4 -284e-4 294e-4 155e-4 173e-4 -186e-4 26e-4 141e-4 -78e-4 -185e-4 134e-4 -222e-4 19e-4 -169e-4 -37e-4 180e-4 -54e-4 -239e-4 -258e-4 294e-4 38e-4 -238e-4 220e-4 21e-4 -239e-4 161e-4 -227e-4 147e-4 -159e-4 287e-4 -292e-4 65e-4 35e-4 -194e-4 201e-4 12e-4 292e-4 -75e-4 -201e-4 71e-4 102e-4 -54e-4 241e-4 -156e-4 120e-4 -39e-4 -144e-4 -136e-4 -230e-4 131e-4 1e-4 -217e-4 -235e-4 -237e-4 -157e-4 -201e-4 -150e-4 -135e-4 -37e-4 -41e-4 105e-4 55e-4 -260e-4 285e-4 219e-4 226e-4 -82e-4 230e-4 -103e-4 -16e-4 205e-4 -128e-4 266e-4 -159e-4 140e-4 -214e-4 184e-4 -15e-4 -259e-4 226e-4 246e-4 59e-4 68e-4 39e-4 -44e-4 -245e-4 129e-4 103e-4 -169e-4 242e-4 111e-4 -292e-4 -150e-4 -11e-4 -9e-4 -227e-4 133e-4 210e-4 19e-4 -51e-4 -121e-4 153e-4 -30e-4 -61e-4 -109e-4 273e-4 -137e-4 227e-4 -116e-4 7e-4 -111e-4 -5e-4 128e-4 122e-4 229e-4 -27e-4 -42e-4 265e-4 -128e-4 74e-4 129e-4 72e-4 -107e-4 -38e-4 -253e-4 253e-4 -152e-4 271e-4 -74e-4 -224e-4 120e-4 -77e-4 -229e-4 211e-4 -69e-4 103e-4 37e-4 -9e-4 293e-4 61e-4 -282e-4 -115e-4 274e-4 215e-4 -78e-4 -197e-4 -293e-4 -26e-4 190e-4 117e-4 202e-4 16e-4 208e-4 286e-4 299e-4 95e-4 -113e-4 59e-4 -194e-4 286e-4 -40e-4 -265e-4 -69e-4 -73e-4 178e-4 123e-4 131e-4 85e-4 -33e-4 196e-4 14e-4 -22e-4 -217e-4 -294e-4 -69e-4 -154e-4 -62e-4 -42e-4 -61e-4 60e-4 -287e-4 -208e-4 -243e-4 -253e-4 -83e-4 -73e-4 -209e-4 278e-4 6e-4 183e-4 226e-4 276e-4 -33e-4 1
291e-4 124e-4 -278e-4 189e-4 -78e-4 126e-4 93e-4 -287e-4 148e-4 228e-4 -13e-4 21e-4 -173e-4 263e-4 -201e-4 -145e-4 227e-4 -285e-4 -21e-4 -22e-4 -225e-4 229e-4 -208e-4 220e-4 213e-4 -206e-4 259e-4 -138e-4 -246e-4 73e-4 -81e-4 -278e-4 91e-4 -190e-4 -43e-4 27e-4 56e-4 101e-4 221e-4 273e-4 272e-4 -129e-4 183e-4 -294e-4 -100e-4 55e-4 -146e-4 17e-4 183e-4 274e-4 88e-4 117e-4 167e-4 -206e-4 226e-4 87e-4 25e-4 0e-4 107e-4 -197e-4 123e-4 251e-4 -177e-4 267e-4 248e-4 -200e-4 9e-4 -141e-4 204e-4 181e-4 -39e-4 -256e-4 159e-4 19e-4 -191e-4 63e-4 -222e-4 -258e-4 170e-4 -47e-4 164e-4 -26e-4 -85e-4 124e-4 -193e-4 167e-4 -36e-4 171e-4 -98e-4 -44e-4 9e-4 -113e-4 94e-4 -163e-4 210e-4 -85e-4 -208e-4 -266e-4 158e-4 117e-4 253e-4 259e-4 -273e-4 154e-4 -107e-4 -11e-4 -123e-4 250e-4 79e-4 85e-4 168e-4 199e-4 69e-4 -244e-4 -30e-4 -55e-4 -253e-4 27e-4 274e-4 -102e-4 150e-4 -71e-4 125e-4 -184e-4 140e-4 251e-4 232e-4 125e-4 -236e-4 -225e-4 263e-4 -219e-4 -244e-4 198e-4 283e-4 76e-4 -131e-4 78e-4 18e-4 -58e-4 -15e-4 -75e-4 -176e-4 -111e-4 111e-4 -7e-4 223e-4 241e-4 -198e-4 157e-4 -7e-4 -205e-4 118e-4 237e-4 271e-4 -158e-4 268e-4 8e-4 -123e-4 -70e-4 93e-4 -187e-4 -225e-4 -168e-4 294e-4 124e-4 24e-4 210e-4 127e-4 -277e-4 -297e-4 -46e-4 293e-4 -97e-4 23e-4 -231e-4 22e-4 235e-4 54e-4 -187e-4 153e-4 260e-4 -35e-4 -102e-4 200e-4 135e-4 -53e-4 186e-4 -276e-4 -299e-4 -153e-4 79e-4 -290e-4 -195e-4 -201e-4 -132e-4 1
225e-4 -280e-4 240e-4 -1e-4 244e-4 -89e-4 213e-4 202e-4 -60e-4 -35e-4 -175e-4 22e-4 -248e-4 122e-4 -190e-4 183e-4 -66e-4 -49e-4 -52e-4 256e-4 -43e-4 -176e-4 63e-4 60e-4 167e-4 215e-4 -184e-4 284e-4 254e-4 65e-4 281e-4 36e-4 56e-4 -23e-4 127e-4 256e-4 62e-4 249e-4 -92e-4 272e-4 99e-4 278e-4 267e-4 137e-4 255e-4 -229e-4 -229e-4 189e-4 120e-4 271e-4 -109e-4 279e-4 -263e-4 281e-4 23e-4 11e-4 -180e-4 -50e-4 -270e-4 28e-4 -131e-4 126e-4 -51e-4 39e-4 5e-4 -142e-4 -214e-4 -159e-4 124e-4 298e-4 172e-4 -175e-4 148e-4 -84e-4 -131e-4 255e-4 -239e-4 -194e-4 -257e-4 -247e-4 192e-4 246e-4 -114e-4 -167e-4 -175e-4 242e-4 115e-4 229e-4 92e-4 -244e-4 293e-4 107e-4 -266e-4 10e-4 -209e-4 86e-4 -296e-4 31e-4 -250e-4 -165e-4 -222e-4 175e-4 -52e-4 22e-4 53e-4 -167e-4 -299e-4 243e-4 -242e-4 -135e-4 21e-4 218e-4 -11e-4 -254e-4 -118e-4 -275e-4 299e-4 191e-4 207e-4 137e-4 -269e-4 124e-4 -204e-4 -95e-4 -93e-4 34e-4 136e-4 -96e-4 -140e-4 -216e-4 -145e-4 -170e-4 -252e-4 112e-4 -211e-4 184e-4 272e-4 -104e-4 262e-4 -274e-4 166e-4 -283e-4 -15e-4 26e-4 38e-4 -277e-4 -74e-4 165e-4 -75e-4 158e-4 -225e-4 -81e-4 -152e-4 18e-4 -246e-4 76e-4 218e-4 229e-4 -98e-4 124e-4 -115e-4 -198e-4 48e-4 -265e-4 -218e-4 56e-4 8e-4 245e-4 -253e-4 296e-4 295e-4 -160e-4 -39e-4 150e-4 -32e-4 -239e-4 -27e-4 112e-4 131e-4 27e-4 -295e-4 -62e-4 201e-4 -121e-4 -266e-4 3e-4 -40e-4 -54e-4 -102e-4 -189e-4 -257e-4 128e-4 151e-4 -133e-4 70e-4 207e-4 61e-4 1
38e-4 -213e-4 -118e-4 -120e-4 120e-4 -28e-4 207e-4 -119e-4 142e-4 -5e-4 -57e-4 91e-4 -40e-4 -98e-4 91e-4 75e-4 -119e-4 2e-4 -219e-4 181e-4 114e-4 47e-4 -104e-4 -79e-4 -274e-4 -210e-4 -160e-4 -17e-4 -7e-4 -130e-4 -183e-4 -41e-4 -93e-4 -289e-4 89e-4 283e-4 211e-4 -298e-4 -261e-4 55e-4 -238e-4 -154e-4 120e-4 182e-4 265e-4 -86e-4 197e-4 -65e-4 -26e-4 274e-4 12e-4 -133e-4 -275e-4 -231e-4 110e-4 -101e-4 -126e-4 -233e-4 197e-4 96e-4 -29e-4 147e-4 223e-4 74e-4 -142e-4 -177e-4 -26e-4 -56e-4 290e-4 -125e-4 258e-4 72e-4 211e-4 -193e-4 -61e-4 208e-4 -43e-4 274e-4 -150e-4 200e-4 122e-4 -116e-4 191e-4 -227e-4 -51e-4 286e-4 79e-4 -253e-4 76e-4 -112e-4 -108e-4 -231e-4 -213e-4 -60e-4 89e-4 264e-4 -259e-4 207e-4 -270e-4 -140e-4 -91e-4 -215e-4 -166e-4 -277e-4 175e-4 -281e-4 217e-4 -176e-4 -229e-4 -205e-4 -24e-4 -168e-4 179e-4 -152e-4 193e-4 -21e-4 32e-4 57e-4 249e-4 -173e-4 237e-4 -141e-4 249e-4 -251e-4 151e-4 26e-4 221e-4 -217e-4 -258e-4 139e-4 162e-4 113e-4 245e-4 39e-4 136e-4 -298e-4 -26e-4 -189e-4 -65e-4 -253e-4 9e-4 161e-4 299e-4 -232e-4 157e-4 167e-4 220e-4 -96e-4 -5e-4 27e-4 190e-4 -240e-4 44e-4 246e-4 151e-4 136e-4 293e-4 -242e-4 -92e-4 187e-4 199e-4 -172e-4 -296e-4 -203e-4 -271e-4 -29e-4 -133e-4 38e-4 -186e-4 -217e-4 -220e-4 -192e-4 -281e-4 -248e-4 -258e-4 -12e-4 -137e-4 143e-4 -59e-4 -180e-4 -113e-4 222e-4 271e-4 146e-4 -293e-4 146e-4 89e-4 -44e-4 -207e-4 246e-4 -298e-4 -149e-4 80e-4 179e-4 197e-4 300e-4 291e-4 212e-4 1
2e-4 -63e-4 273e-4 112e-4 -217e-4 86e-4 -274e-4 -183e-4 120e-4 75e-4 -203e-4 -250e-4 -175e-4 -153e-4 -262e-4 3e-4 228e-4 268e-4 275e-4 10e-4 -198e-4 -296e-4 226e-4 -203e-4 103e-4 7e-4 133e-4 74e-4 -19e-4 -23e-4 -286e-4 -254e-4 -217e-4 163e-4 195e-4 -163e-4 281e-4 261e-4 240e-4 146e-4 100e-4 -2e-4 259e-4 211e-4 -172e-4 -176e-4 77e-4 -185e-4 -128e-4 -23e-4 -150e-4 -123e-4 -26e-4 214e-4 -228e-4 139e-4 -233e-4 218e-4 263e-4 -276e-4 -37e-4 -132e-4 -79e-4 -238e-4 83e-4 -227e-4 -79e-4 -73e-4 -26e-4 32e-4 -277e-4 -97e-4 272e-4 -260e-4 -235e-4 285e-4 -237e-4 -8e-4 -79e-4 -124e-4 81e-4 247e-4 -51e-4 104e-4 -98e-4 153e-4 -285e-4 -250e-4 -250e-4 119e-4 -174e-4 200e-4 -126e-4 230e-4 170e-4 205e-4 38e-4 172e-4 -71e-4 231e-4 -177e-4 146e-4 -207e-4 -76e-4 281e-4 36e-4 109e-4 105e-4 -100e-4 245e-4 -223e-4 -178e-4 17e-4 243e-4 215e-4 149e-4 -39e-4 86e-4 -220e-4 -106e-4 -228e-4 63e-4 -268e-4 85e-4 64e-4 -270e-4 231e-4 52e-4 200e-4 -233e-4 128e-4 -53e-4 -288e-4 263e-4 123e-4 -31e-4 -52e-4 72e-4 -63e-4 224e-4 151e-4 -229e-4 -273e-4 28e-4 98e-4 195e-4 194e-4 -51e-4 128e-4 251e-4 -96e-4 -84e-4 267e-4 55e-4 273e-4 158e-4 -129e-4 20e-4 -123e-4 24e-4 91e-4 -2e-4 53e-4 -164e-4 -187e-4 -216e-4 -257e-4 -228e-4 276e-4 -187e-4 164e-4 101e-4 57e-4 99e-4 -105e-4 -221e-4 -189e-4 152e-4 174e-4 -274e-4 -206e-4 219e-4 -264e-4 279e-4 6e-4 285e-4 -84e-4 101e-4 73e-4 197e-4 294e-4 49e-4 132e-4 84e-4 -255e-4 48e-4 -28e-4 -169e-4 -4e-4 1
