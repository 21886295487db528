1
-123e-4 1
-95e-4 -77e-4 1
-80e-4 -83e-4 -127e-4 1
-115e-4 -124e-4 -100e-4 -83e-4 1
-103e-4 -101e-4 -90e-4 -107e-4 -81e-4 1
-118e-4 -125e-4 -100e-4 -130e-4 -74e-4 -78e-4 1
-107e-4 -104e-4 -93e-4 -83e-4 -82e-4 -131e-4 -87e-4 1
-103e-4 -114e-4 -85e-4 -80e-4 -117e-4 -94e-4 -125e-4 -74e-4 1
-111e-4 -130e-4 -130e-4 -130e-4 -90e-4 -97e-4 -131e-4 -75e-4 -107e-4 1
-88e-4 -118e-4 -104e-4 -85e-4 -130e-4 -98e-4 -117e-4 -83e-4 -103e-4 -100e-4 1
-96e-4 -117e-4 -109e-4 -117e-4 -88e-4 -117e-4 -83e-4 -102e-4 -113e-4 -72e-4 -130e-4 1
-105e-4 -78e-4 -73e-4 -96e-4 -72e-4 -90e-4 -125e-4 -120e-4 -91e-4 -85e-4 -76e-4 -113e-4 1
-124e-4 -84e-4 -110e-4 -74e-4 -85e-4 -86e-4 -99e-4 -72e-4 -104e-4 -99e-4 -78e-4 -73e-4 -89e-4 1
-119e-4 -112e-4 -113e-4 -94e-4 -75e-4 -100e-4 -77e-4 -99e-4 -106e-4 -94e-4 -77e-4 -129e-4 -101e-4 -116e-4 1
-84e-4 -80e-4 -106e-4 -105e-4 -89e-4 -120e-4 -108e-4 -96e-4 -75e-4 -87e-4 -82e-4 -88e-4 -84e-4 -108e-4 -126e-4 1
-103e-4 -89e-4 -99e-4 -125e-4 -82e-4 -121e-4 -98e-4 -78e-4 -106e-4 -108e-4 -100e-4 -85e-4 -130e-4 -101e-4 -129e-4 -112e-4 1
-86e-4 -77e-4 -92e-4 -94e-4 -94e-4 -106e-4 -90e-4 -121e-4 -121e-4 -99e-4 -117e-4 -131e-4 -82e-4 -119e-4 -97e-4 -73e-4 -76e-4 1
-96e-4 -117e-4 -106e-4 -99e-4 -109e-4 -77e-4 -95e-4 -109e-4 -102e-4 -73e-4 -114e-4 -89e-4 -96e-4 -93e-4 -85e-4 -131e-4 -107e-4 -81e-4 1
-77e-4 -79e-4 -75e-4 -84e-4 -99e-4 -80e-4 -123e-4 -98e-4 -82e-4 -96e-4 -118e-4 -104e-4 -128e-4 -101e-4 -76e-4 -108e-4 -95e-4 -96e-4 -119e-4 1
-99e-4 -105e-4 -100e-4 -79e-4 -109e-4 -105e-4 -109e-4 -131e-4 -97e-4 -97e-4 -92e-4 -81e-4 -92e-4 -110e-4 -102e-4 -93e-4 -130e-4 -80e-4 -117e-4 -91e-4 1
-120e-4 -96e-4 -94e-4 -120e-4 -76e-4 -126e-4 -80e-4 -96e-4 -80e-4 -77e-4 -79e-4 -72e-4 -115e-4 -129e-4 -78e-4 -88e-4 -127e-4 -126e-4 -76e-4 -130e-4 -103e-4 1
-131e-4 -83e-4 -83e-4 -114e-4 -116e-4 -114e-4 -124e-4 -80e-4 -92e-4 -120e-4 -109e-4 -113e-4 -127e-4 -121e-4 -121e-4 -115e-4 -98e-4 -121e-4 -89e-4 -114e-4 -90e-4 -86e-4 1
-113e-4 -102e-4 -87e-4 -111e-4 -100e-4 -101e-4 -124e-4 -130e-4 -112e-4 -107e-4 -110e-4 -105e-4 -81e-4 -119e-4 -115e-4 -125e-4 -115e-4 -74e-4 -85e-4 -99e-4 -118e-4 -93e-4 -104e-4 1
-79e-4 -130e-4 -117e-4 -130e-4 -106e-4 -122e-4 -129e-4 -85e-4 -121e-4 -103e-4 -86e-4 -99e-4 -88e-4 -104e-4 -97e-4 -78e-4 -117e-4 -91e-4 -80e-4 -87e-4 -98e-4 -103e-4 -117e-4 -98e-4 1
-90e-4 -130e-4 -106e-4 -88e-4 -95e-4 -80e-4 -111e-4 -89e-4 -91e-4 -104e-4 -128e-4 -84e-4 -112e-4 -123e-4 -118e-4 -75e-4 -128e-4 -112e-4 -127e-4 -77e-4 -127e-4 -112e-4 -73e-4 -112e-4 -84e-4 1
-121e-4 -105e-4 -95e-4 -115e-4 -123e-4 -131e-4 -96e-4 -75e-4 -77e-4 -129e-4 -94e-4 -79e-4 -118e-4 -74e-4 -95e-4 -102e-4 -121e-4 -79e-4 -76e-4 -76e-4 -82e-4 -86e-4 -92e-4 -99e-4 -129e-4 -107e-4 1
-119e-4 -109e-4 -125e-4 -118e-4 -95e-4 -88e-4 -74e-4 -104e-4 -94e-4 -119e-4 -100e-4 -125e-4 -89e-4 -107e-4 -113e-4 -99e-4 -100e-4 -130e-4 -111e-4 -92e-4 -76e-4 -106e-4 -74e-4 -113e-4 -130e-4 -121e-4 -119e-4 1
-77e-4 -111e-4 -80e-4 -95e-4 -81e-4 -123e-4 -110e-4 -104e-4 -118e-4 -114e-4 -88e-4 -125e-4 -78e-4 -107e-4 -72e-4 -96e-4 -109e-4 -73e-4 -75e-4 -78e-4 -88e-4 -97e-4 -100e-4 -82e-4 -97e-4 -116e-4 -127e-4 -85e-4 1
-129e-4 -126e-4 -123e-4 -121e-4 -121e-4 -73e-4 -97e-4 -118e-4 -114e-4 -83e-4 -110e-4 -93e-4 -99e-4 -78e-4 -115e-4 -108e-4 -110e-4 -110e-4 -124e-4 -113e-4 -116e-4 -76e-4 -93e-4 -82e-4 -86e-4 -75e-4 -100e-4 -123e-4 -94e-4 1
-96e-4 -82e-4 -125e-4 -111e-4 -129e-4 -105e-4 -127e-4 -107e-4 -76e-4 -81e-4 -122e-4 -78e-4 -123e-4 -110e-4 -124e-4 -92e-4 -94e-4 -81e-4 -72e-4 -107e-4 -127e-4 -95e-4 -96e-4 -117e-4 -95e-4 -126e-4 -114e-4 -108e-4 -74e-4 -113e-4 1
-95e-4 -97e-4 -72e-4 -124e-4 -102e-4 -74e-4 -114e-4 -125e-4 -81e-4 -129e-4 -79e-4 -113e-4 -131e-4 -92e-4 -89e-4 -131e-4 -126e-4 -105e-4 -124e-4 -79e-4 -75e-4 -81e-4 -129e-4 -119e-4 -116e-4 -81e-4 -94e-4 -105e-4 -121e-4 -124e-4 -103e-4 1
-121e-4 -88e-4 -116e-4 -121e-4 -84e-4 -77e-4 -125e-4 -104e-4 -73e-4 -107e-4 -80e-4 -97e-4 -73e-4 -79e-4 -113e-4 -96e-4 -115e-4 -86e-4 -101e-4 -111e-4 -125e-4 -118e-4 -90e-4 -111e-4 -129e-4 -130e-4 -131e-4 -81e-4 -72e-4 -113e-4 -85e-4 -93e-4 1
-111e-4 -103e-4 -106e-4 -111e-4 -106e-4 -127e-4 -127e-4 -73e-4 -111e-4 -93e-4 -102e-4 -124e-4 -115e-4 -118e-4 -81e-4 -92e-4 -82e-4 -74e-4 -97e-4 -76e-4 -87e-4 -101e-4 -89e-4 -109e-4 -115e-4 -120e-4 -97e-4 -118e-4 -112e-4 -119e-4 -116e-4 -108e-4 -126e-4 1
-79e-4 -114e-4 -126e-4 -83e-4 -103e-4 -126e-4 -90e-4 -95e-4 -90e-4 -110e-4 -117e-4 -107e-4 -112e-4 -129e-4 -111e-4 -120e-4 -111e-4 -81e-4 -77e-4 -94e-4 -74e-4 -73e-4 -112e-4 -116e-4 -110e-4 -125e-4 -97e-4 -92e-4 -94e-4 -80e-4 -93e-4 -126e-4 -116e-4 -117e-4 1
-130e-4 -80e-4 -116e-4 -106e-4 -127e-4 -114e-4 -96e-4 -76e-4 -127e-4 -85e-4 -127e-4 -130e-4 -91e-4 -131e-4 -113e-4 -83e-4 -81e-4 -109e-4 -100e-4 -101e-4 -76e-4 -77e-4 -122e-4 -125e-4 -99e-4 -82e-4 -81e-4 -111e-4 -127e-4 -99e-4 -89e-4 -120e-4 -120e-4 -82e-4 -122e-4 1
-122e-4 -79e-4 -76e-4 -111e-4 -112e-4 -125e-4 -86e-4 -99e-4 -78e-4 -73e-4 -93e-4 -113e-4 -123e-4 -74e-4 -118e-4 -122e-4 -97e-4 -73e-4 -85e-4 -129e-4 -82e-4 -111e-4 -79e-4 -74e-4 -92e-4 -80e-4 -88e-4 -73e-4 -96e-4 -78e-4 -84e-4 -87e-4 -118e-4 -120e-4 -112e-4 -104e-4 1
-97e-4 -121e-4 -128e-4 -86e-4 -76e-4 -89e-4 -116e-4 -115e-4 -82e-4 -127e-4 -88e-4 -103e-4 -80e-4 -104e-4 -96e-4 -115e-4 -97e-4 -103e-4 -77e-4 -97e-4 -102e-4 -131e-4 -106e-4 -78e-4 -110e-4 -121e-4 -115e-4 -100e-4 -130e-4 -81e-4 -90e-4 -72e-4 -105e-4 -95e-4 -130e-4 -128e-4 -87e-4 1
-109e-4 -94e-4 -123e-4 -94e-4 -123e-4 -123e-4 -115e-4 -78e-4 -114e-4 -106e-4 -95e-4 -106e-4 -120e-4 -92e-4 -126e-4 -117e-4 -100e-4 -131e-4 -120e-4 -98e-4 -111e-4 -99e-4 -74e-4 -90e-4 -73e-4 -103e-4 -72e-4 -88e-4 -91e-4 -85e-4 -117e-4 -116e-4 -111e-4 -100e-4 -88e-4 -101e-4 -117e-4 -86e-4 1
-105e-4 -110e-4 -96e-4 -92e-4 -73e-4 -85e-4 -73e-4 -90e-4 -114e-4 -90e-4 -117e-4 -128e-4 -73e-4 -127e-4 -83e-4 -99e-4 -90e-4 -75e-4 -108e-4 -121e-4 -99e-4 -82e-4 -81e-4 -75e-4 -118e-4 -112e-4 -112e-4 -87e-4 -112e-4 -77e-4 -96e-4 -108e-4 -121e-4 -87e-4 -87e-4 -84e-4 -102e-4 -93e-4 -126e-4 1
-77e-4 -124e-4 -74e-4 -93e-4 -99e-4 -95e-4 -107e-4 -120e-4 -122e-4 -115e-4 -104e-4 -118e-4 -95e-4 -85e-4 -83e-4 -81e-4 -128e-4 -100e-4 -88e-4 -106e-4 -86e-4 -91e-4 -109e-4 -107e-4 -99e-4 -77e-4 -121e-4 -97e-4 -85e-4 -129e-4 -98e-4 -126e-4 -80e-4 -115e-4 -91e-4 -125e-4 -114e-4 -84e-4 -73e-4 -126e-4 1
-123e-4 -82e-4 -92e-4 -78e-4 -89e-4 -88e-4 -87e-4 -126e-4 -103e-4 -77e-4 -72e-4 -116e-4 -77e-4 -107e-4 -80e-4 -74e-4 -104e-4 -106e-4 -121e-4 -73e-4 -111e-4 -103e-4 -123e-4 -92e-4 -73e-4 -100e-4 -118e-4 -124e-4 -104e-4 -93e-4 -97e-4 -105e-4 -73e-4 -124e-4 -89e-4 -113e-4 -114e-4 -116e-4 -107e-4 -84e-4 -96e-4 1
-131e-4 -119e-4 -98e-4 -103e-4 -94e-4 -130e-4 -130e-4 -91e-4 -93e-4 -116e-4 -78e-4 -115e-4 -118e-4 -120e-4 -113e-4 -122e-4 -97e-4 -119e-4 -114e-4 -112e-4 -94e-4 -83e-4 -115e-4 -78e-4 -88e-4 -103e-4 -81e-4 -76e-4 -80e-4 -77e-4 -121e-4 -97e-4 -109e-4 -100e-4 -105e-4 -77e-4 -124e-4 -82e-4 -118e-4 -95e-4 -75e-4 -107e-4 1
-118e-4 -113e-4 -80e-4 -125e-4 -74e-4 -80e-4 -130e-4 -124e-4 -95e-4 -84e-4 -131e-4 -97e-4 -113e-4 -88e-4 -83e-4 -85e-4 -90e-4 -123e-4 -127e-4 -99e-4 -108e-4 -95e-4 -80e-4 -112e-4 -104e-4 -99e-4 -88e-4 -109e-4 -83e-4 -98e-4 -111e-4 -131e-4 -124e-4 -103e-4 -86e-4 -103e-4 -109e-4 -112e-4 -97e-4 -106e-4 -110e-4 -81e-4 -85e-4 1
-88e-4 -95e-4 -100e-4 -124e-4 -90e-4 -73e-4 -107e-4 -107e-4 -118e-4 -96e-4 -131e-4 -114e-4 -91e-4 -93e-4 -85e-4 -75e-4 -84e-4 -78e-4 -85e-4 -99e-4 -119e-4 -72e-4 -102e-4 -93e-4 -78e-4 -98e-4 -105e-4 -72e-4 -84e-4 -86e-4 -112e-4 -87e-4 -121e-4 -103e-4 -92e-4 -89e-4 -98e-4 -119e-4 -108e-4 -98e-4 -131e-4 -88e-4 -107e-4 -94e-4 1
-104e-4 -106e-4 -110e-4 -76e-4 -92e-4 -94e-4 -85e-4 -87e-4 -74e-4 -84e-4 -127e-4 -100e-4 -84e-4 -116e-4 -91e-4 -90e-4 -113e-4 -91e-4 -130e-4 -105e-4 -85e-4 -91e-4 -122e-4 -91e-4 -82e-4 -72e-4 -106e-4 -81e-4 -114e-4 -77e-4 -120e-4 -82e-4 -127e-4 -79e-4 -82e-4 -93e-4 -131e-4 -109e-4 -73e-4 -115e-4 -80e-4 -86e-4 -105e-4 -76e-4 -88e-4 1
-97e-4 -112e-4 -122e-4 -102e-4 -78e-4 -115e-4 -100e-4 -121e-4 -102e-4 -99e-4 -129e-4 -114e-4 -99e-4 -125e-4 -84e-4 -94e-4 -104e-4 -127e-4 -109e-4 -127e-4 -89e-4 -103e-4 -130e-4 -121e-4 -99e-4 -86e-4 -121e-4 -87e-4 -126e-4 -106e-4 -91e-4 -87e-4 -114e-4 -93e-4 -112e-4 -118e-4 -98e-4 -118e-4 -116e-4 -75e-4 -110e-4 -114e-4 -127e-4 -127e-4 -87e-4 -78e-4 1
-73e-4 -98e-4 -89e-4 -108e-4 -102e-4 -99e-4 -96e-4 -84e-4 -128e-4 -121e-4 -112e-4 -90e-4 -84e-4 -86e-4 -79e-4 -96e-4 -114e-4 -109e-4 -92e-4 -84e-4 -117e-4 -106e-4 -96e-4 -106e-4 -120e-4 -101e-4 -81e-4 -115e-4 -76e-4 -92e-4 -110e-4 -86e-4 -117e-4 -115e-4 -92e-4 -86e-4 -116e-4 -77e-4 -89e-4 -130e-4 -77e-4 -74e-4 -76e-4 -92e-4 -106e-4 -111e-4 -72e-4 1
-104e-4 -72e-4 -83e-4 -116e-4 -81e-4 -114e-4 -119e-4 -127e-4 -91e-4 -85e-4 -121e-4 -76e-4 -94e-4 -103e-4 -94e-4 -73e-4 -72e-4 -85e-4 -122e-4 -93e-4 -115e-4 -102e-4 -98e-4 -121e-4 -123e-4 -82e-4 -123e-4 -74e-4 -86e-4 -103e-4 -108e-4 -112e-4 -83e-4 -106e-4 -116e-4 -124e-4 -86e-4 -118e-4 -86e-4 -88e-4 -112e-4 -127e-4 -125e-4 -117e-4 -106e-4 -111e-4 -100e-4 -72e-4 1
-125e-4 -120e-4 -129e-4 -128e-4 -80e-4 -93e-4 -130e-4 -75e-4 -83e-4 -118e-4 -88e-4 -129e-4 -100e-4 -86e-4 -98e-4 -79e-4 -85e-4 -75e-4 -92e-4 -103e-4 -110e-4 -89e-4 -78e-4 -114e-4 -124e-4 -92e-4 -87e-4 -120e-4 -125e-4 -117e-4 -106e-4 -117e-4 -100e-4 -103e-4 -107e-4 -83e-4 -121e-4 -117e-4 -116e-4 -79e-4 -113e-4 -102e-4 -96e-4 -94e-4 -107e-4 -118e-4 -103e-4 -86e-4 -115e-4 1
-110e-4 -100e-4 -94e-4 -124e-4 -73e-4 -118e-4 -126e-4 -129e-4 -131e-4 -80e-4 -131e-4 -77e-4 -101e-4 -111e-4 -75e-4 -107e-4 -77e-4 -94e-4 -113e-4 -73e-4 -119e-4 -106e-4 -121e-4 -75e-4 -79e-4 -83e-4 -90e-4 -122e-4 -81e-4 -73e-4 -130e-4 -131e-4 -107e-4 -122e-4 -75e-4 -89e-4 -97e-4 -128e-4 -95e-4 -107e-4 -115e-4 -123e-4 -126e-4 -102e-4 -90e-4 -78e-4 -112e-4 -74e-4 -131e-4 -129e-4 1
-97e-4 -128e-4 -98e-4 -78e-4 -123e-4 -129e-4 -72e-4 -114e-4 -82e-4 -124e-4 -104e-4 -126e-4 -119e-4 -130e-4 -100e-4 -91e-4 -123e-4 -84e-4 -114e-4 -88e-4 -79e-4 -77e-4 -119e-4 -89e-4 -103e-4 -107e-4 -110e-4 -91e-4 -114e-4 -115e-4 -90e-4 -91e-4 -116e-4 -116e-4 -128e-4 -94e-4 -72e-4 -81e-4 -94e-4 -120e-4 -109e-4 -104e-4 -93e-4 -87e-4 -96e-4 -91e-4 -98e-4 -128e-4 -74e-4 -109e-4 -96e-4 1
-105e-4 -97e-4 -119e-4 -86e-4 -75e-4 -97e-4 -104e-4 -73e-4 -89e-4 -127e-4 -86e-4 -114e-4 -84e-4 -92e-4 -85e-4 -83e-4 -127e-4 -115e-4 -120e-4 -125e-4 -122e-4 -128e-4 -73e-4 -118e-4 -77e-4 -104e-4 -77e-4 -129e-4 -128e-4 -91e-4 -126e-4 -73e-4 -79e-4 -99e-4 -101e-4 -99e-4 -108e-4 -125e-4 -111e-4 -129e-4 -123e-4 -97e-4 -129e-4 -103e-4 -89e-4 -123e-4 -74e-4 -106e-4 -83e-4 -86e-4 -74e-4 -75e-4 1
-103e-4 -130e-4 -84e-4 -98e-4 -114e-4 -126e-4 -115e-4 -80e-4 -111e-4 -126e-4 -112e-4 -129e-4 -76e-4 -107e-4 -128e-4 -85e-4 -115e-4 -111e-4 -84e-4 -123e-4 -115e-4 -81e-4 -107e-4 -80e-4 -124e-4 -77e-4 -88e-4 -112e-4 -125e-4 -104e-4 -78e-4 -116e-4 -99e-4 -96e-4 -118e-4 -110e-4 -72e-4 -110e-4 -99e-4 -81e-4 -106e-4 -74e-4 -94e-4 -101e-4 -125e-4 -123e-4 -90e-4 -79e-4 -103e-4 -98e-4 -96e-4 -85e-4 -77e-4 1
-78e-4 -94e-4 -87e-4 -98e-4 -97e-4 -130e-4 -74e-4 -78e-4 -113e-4 -84e-4 -121e-4 -119e-4 -108e-4 -107e-4 -98e-4 -111e-4 -125e-4 -105e-4 -109e-4 -123e-4 -95e-4 -127e-4 -129e-4 -112e-4 -79e-4 -80e-4 -90e-4 -97e-4 -111e-4 -105e-4 -112e-4 -111e-4 -109e-4 -114e-4 -111e-4 -84e-4 -84e-4 -98e-4 -99e-4 -131e-4 -98e-4 -124e-4 -122e-4 -111e-4 -73e-4 -85e-4 -111e-4 -81e-4 -111e-4 -95e-4 -127e-4 -103e-4 -114e-4 -101e-4 1
-102e-4 -73e-4 -108e-4 -72e-4 -84e-4 -107e-4 -79e-4 -75e-4 -72e-4 -126e-4 -72e-4 -94e-4 -80e-4 -128e-4 -123e-4 -128e-4 -98e-4 -100e-4 -95e-4 -77e-4 -115e-4 -81e-4 -116e-4 -87e-4 -95e-4 -84e-4 -110e-4 -108e-4 -80e-4 -90e-4 -108e-4 -106e-4 -112e-4 -102e-4 -93e-4 -110e-4 -97e-4 -99e-4 -121e-4 -130e-4 -122e-4 -115e-4 -88e-4 -117e-4 -95e-4 -123e-4 -73e-4 -124e-4 -120e-4 -82e-4 -105e-4 -85e-4 -92e-4 -128e-4 -80e-4 1
-125e-4 -97e-4 -88e-4 -114e-4 -86e-4 -125e-4 -118e-4 -115e-4 -127e-4 -91e-4 -95e-4 -98e-4 -90e-4 -126e-4 -77e-4 -127e-4 -81e-4 -77e-4 -118e-4 -90e-4 -78e-4 -120e-4 -99e-4 -76e-4 -104e-4 -130e-4 -94e-4 -108e-4 -74e-4 -77e-4 -100e-4 -86e-4 -80e-4 -113e-4 -117e-4 -74e-4 -119e-4 -93e-4 -100e-4 -76e-4 -74e-4 -74e-4 -116e-4 -104e-4 -103e-4 -88e-4 -108e-4 -97e-4 -73e-4 -119e-4 -80e-4 -101e-4 -85e-4 -127e-4 -79e-4 -78e-4 1
-115e-4 -105e-4 -119e-4 -131e-4 -84e-4 -97e-4 -82e-4 -107e-4 -99e-4 -75e-4 -100e-4 -127e-4 -106e-4 -92e-4 -75e-4 -99e-4 -81e-4 -94e-4 -94e-4 -104e-4 -129e-4 -109e-4 -77e-4 -102e-4 -131e-4 -119e-4 -112e-4 -87e-4 -87e-4 -90e-4 -131e-4 -97e-4 -124e-4 -79e-4 -112e-4 -99e-4 -75e-4 -84e-4 -111e-4 -82e-4 -97e-4 -90e-4 -95e-4 -96e-4 -113e-4 -98e-4 -105e-4 -97e-4 -79e-4 -72e-4 -98e-4 -105e-4 -93e-4 -91e-4 -94e-4 -112e-4 -103e-4 1
-112e-4 -123e-4 -99e-4 -103e-4 -94e-4 -123e-4 -96e-4 -82e-4 -121e-4 -115e-4 -91e-4 -131e-4 -104e-4 -84e-4 -89e-4 -95e-4 -129e-4 -108e-4 -105e-4 -106e-4 -113e-4 -72e-4 -89e-4 -74e-4 -83e-4 -89e-4 -130e-4 -74e-4 -126e-4 -72e-4 -126e-4 -77e-4 -131e-4 -107e-4 -114e-4 -102e-4 -114e-4 -81e-4 -81e-4 -108e-4 -91e-4 -84e-4 -77e-4 -101e-4 -82e-4 -110e-4 -107e-4 -102e-4 -80e-4 -124e-4 -101e-4 -109e-4 -122e-4 -105e-4 -122e-4 -130e-4 -120e-4 -79e-4 1
-115e-4 -108e-4 -77e-4 -123e-4 -94e-4 -81e-4 -113e-4 -105e-4 -115e-4 -99e-4 -113e-4 -84e-4 -105e-4 -87e-4 -114e-4 -104e-4 -110e-4 -82e-4 -73e-4 -100e-4 -118e-4 -86e-4 -78e-4 -100e-4 -106e-4 -86e-4 -104e-4 -126e-4 -127e-4 -123e-4 -118e-4 -122e-4 -117e-4 -85e-4 -130e-4 -125e-4 -115e-4 -122e-4 -101e-4 -82e-4 -125e-4 -106e-4 -90e-4 -85e-4 -120e-4 -78e-4 -131e-4 -126e-4 -104e-4 -92e-4 -128e-4 -96e-4 -118e-4 -97e-4 -104e-4 -109e-4 -128e-4 -90e-4 -72e-4 1
-125e-4 -84e-4 -96e-4 -88e-4 -105e-4 -78e-4 -89e-4 -84e-4 -124e-4 -115e-4 -88e-4 -114e-4 -120e-4 -101e-4 -80e-4 -81e-4 -86e-4 -77e-4 -128e-4 -81e-4 -118e-4 -88e-4 -90e-4 -126e-4 -76e-4 -107e-4 -124e-4 -89e-4 -103e-4 -113e-4 -88e-4 -99e-4 -100e-4 -74e-4 -106e-4 -124e-4 -93e-4 -77e-4 -101e-4 -125e-4 -122e-4 -107e-4 -92e-4 -74e-4 -87e-4 -119e-4 -121e-4 -98e-4 -115e-4 -105e-4 -84e-4 -75e-4 -72e-4 -97e-4 -113e-4 -76e-4 -100e-4 -91e-4 -74e-4 -80e-4 1
-97e-4 -73e-4 -118e-4 -81e-4 -83e-4 -92e-4 -110e-4 -76e-4 -100e-4 -125e-4 -131e-4 -83e-4 -85e-4 -89e-4 -109e-4 -72e-4 -75e-4 -86e-4 -114e-4 -128e-4 -97e-4 -91e-4 -103e-4 -112e-4 -83e-4 -74e-4 -78e-4 -125e-4 -117e-4 -99e-4 -114e-4 -114e-4 -86e-4 -116e-4 -105e-4 -122e-4 -123e-4 -115e-4 -119e-4 -105e-4 -96e-4 -91e-4 -93e-4 -74e-4 -128e-4 -97e-4 -78e-4 -93e-4 -99e-4 -122e-4 -105e-4 -114e-4 -114e-4 -101e-4 -87e-4 -112e-4 -114e-4 -100e-4 -118e-4 -100e-4 -108e-4 1
-93e-4 -101e-4 -116e-4 -110e-4 -120e-4 -93e-4 -83e-4 -120e-4 -84e-4 -75e-4 -94e-4 -87e-4 -103e-4 -97e-4 -122e-4 -128e-4 -99e-4 -111e-4 -98e-4 -87e-4 -123e-4 -90e-4 -83e-4 -80e-4 -74e-4 -118e-4 -111e-4 -92e-4 -100e-4 -101e-4 -110e-4 -124e-4 -123e-4 -75e-4 -123e-4 -87e-4 -115e-4 -117e-4 -126e-4 -91e-4 -97e-4 -78e-4 -87e-4 -128e-4 -95e-4 -120e-4 -88e-4 -124e-4 -117e-4 -95e-4 -119e-4 -99e-4 -95e-4 -89e-4 -75e-4 -112e-4 -104e-4 -111e-4 -131e-4 -82e-4 -130e-4 -79e-4 1
-112e-4 -79e-4 -92e-4 -117e-4 -126e-4 -84e-4 -117e-4 -114e-4 -88e-4 -91e-4 -76e-4 -110e-4 -114e-4 -93e-4 -85e-4 -98e-4 -107e-4 -130e-4 -124e-4 -110e-4 -109e-4 -123e-4 -124e-4 -115e-4 -74e-4 -82e-4 -122e-4 -88e-4 -95e-4 -129e-4 -109e-4 -127e-4 -126e-4 -85e-4 -125e-4 -112e-4 -111e-4 -116e-4 -114e-4 -98e-4 -128e-4 -108e-4 -130e-4 -126e-4 -123e-4 -72e-4 -106e-4 -108e-4 -72e-4 -85e-4 -91e-4 -87e-4 -116e-4 -125e-4 -88e-4 -110e-4 -114e-4 -131e-4 -99e-4 -75e-4 -111e-4 -124e-4 -109e-4 1
-72e-4 -80e-4 -81e-4 -90e-4 -85e-4 -78e-4 -123e-4 -93e-4 -72e-4 -76e-4 -114e-4 -106e-4 -126e-4 -88e-4 -95e-4 -92e-4 -85e-4 -98e-4 -101e-4 -95e-4 -105e-4 -97e-4 -72e-4 -106e-4 -112e-4 -74e-4 -117e-4 -91e-4 -112e-4 -96e-4 -123e-4 -128e-4 -93e-4 -99e-4 -124e-4 -120e-4 -116e-4 -118e-4 -74e-4 -104e-4 -114e-4 -97e-4 -130e-4 -115e-4 -97e-4 -114e-4 -98e-4 -115e-4 -101e-4 -123e-4 -106e-4 -86e-4 -125e-4 -84e-4 -108e-4 -127e-4 -90e-4 -97e-4 -108e-4 -97e-4 -96e-4 -77e-4 -80e-4 -85e-4 1
-99e-4 -88e-4 -94e-4 -130e-4 -92e-4 -112e-4 -103e-4 -88e-4 -123e-4 -122e-4 -127e-4 -73e-4 -94e-4 -122e-4 -88e-4 -75e-4 -79e-4 -118e-4 -101e-4 -78e-4 -80e-4 -77e-4 -82e-4 -110e-4 -108e-4 -75e-4 -113e-4 -121e-4 -122e-4 -77e-4 -81e-4 -107e-4 -78e-4 -103e-4 -106e-4 -124e-4 -93e-4 -122e-4 -114e-4 -113e-4 -89e-4 -88e-4 -80e-4 -91e-4 -93e-4 -131e-4 -97e-4 -131e-4 -73e-4 -79e-4 -90e-4 -123e-4 -107e-4 -84e-4 -96e-4 -75e-4 -125e-4 -102e-4 -130e-4 -82e-4 -104e-4 -93e-4 -88e-4 -104e-4 -114e-4 1
-72e-4 -108e-4 -105e-4 -106e-4 -93e-4 -102e-4 -128e-4 -125e-4 -101e-4 -82e-4 -129e-4 -90e-4 -86e-4 -87e-4 -131e-4 -80e-4 -129e-4 -78e-4 -124e-4 -94e-4 -123e-4 -98e-4 -99e-4 -83e-4 -109e-4 -96e-4 -114e-4 -81e-4 -95e-4 -73e-4 -90e-4 -109e-4 -80e-4 -101e-4 -79e-4 -87e-4 -116e-4 -72e-4 -80e-4 -92e-4 -116e-4 -125e-4 -96e-4 -109e-4 -76e-4 -121e-4 -124e-4 -82e-4 -129e-4 -73e-4 -86e-4 -111e-4 -104e-4 -75e-4 -85e-4 -109e-4 -115e-4 -89e-4 -91e-4 -74e-4 -82e-4 -73e-4 -128e-4 -92e-4 -104e-4 -105e-4 1
-107e-4 -109e-4 -113e-4 -83e-4 -79e-4 -110e-4 -103e-4 -80e-4 -87e-4 -116e-4 -91e-4 -92e-4 -98e-4 -122e-4 -128e-4 -110e-4 -88e-4 -124e-4 -74e-4 -99e-4 -120e-4 -97e-4 -90e-4 -91e-4 -100e-4 -74e-4 -110e-4 -83e-4 -86e-4 -124e-4 -94e-4 -130e-4 -101e-4 -74e-4 -118e-4 -107e-4 -91e-4 -78e-4 -120e-4 -106e-4 -86e-4 -117e-4 -125e-4 -116e-4 -110e-4 -110e-4 -89e-4 -116e-4 -81e-4 -88e-4 -102e-4 -84e-4 -101e-4 -108e-4 -100e-4 -90e-4 -82e-4 -89e-4 -85e-4 -72e-4 -119e-4 -104e-4 -103e-4 -106e-4 -97e-4 -124e-4 -95e-4 1
-100e-4 -72e-4 -114e-4 -78e-4 -123e-4 -122e-4 -131e-4 -107e-4 -105e-4 -125e-4 -80e-4 -130e-4 -90e-4 -127e-4 -120e-4 -102e-4 -82e-4 -107e-4 -89e-4 -99e-4 -80e-4 -79e-4 -113e-4 -73e-4 -122e-4 -122e-4 -98e-4 -79e-4 -125e-4 -115e-4 -130e-4 -102e-4 -106e-4 -80e-4 -91e-4 -86e-4 -84e-4 -81e-4 -73e-4 -117e-4 -97e-4 -87e-4 -106e-4 -131e-4 -97e-4 -80e-4 -116e-4 -104e-4 -73e-4 -121e-4 -89e-4 -120e-4 -110e-4 -89e-4 -116e-4 -127e-4 -82e-4 -97e-4 -72e-4 -96e-4 -121e-4 -120e-4 -107e-4 -94e-4 -130e-4 -99e-4 -118e-4 -104e-4 1
-116e-4 -81e-4 -129e-4 -72e-4 -98e-4 -85e-4 -119e-4 -87e-4 -99e-4 -87e-4 -92e-4 -90e-4 -97e-4 -127e-4 -116e-4 -106e-4 -82e-4 -102e-4 -124e-4 -95e-4 -90e-4 -128e-4 -107e-4 -126e-4 -96e-4 -125e-4 -90e-4 -79e-4 -101e-4 -129e-4 -98e-4 -116e-4 -82e-4 -131e-4 -130e-4 -77e-4 -112e-4 -102e-4 -114e-4 -85e-4 -105e-4 -121e-4 -93e-4 -123e-4 -96e-4 -86e-4 -79e-4 -111e-4 -82e-4 -97e-4 -91e-4 -103e-4 -99e-4 -80e-4 -105e-4 -96e-4 -121e-4 -87e-4 -106e-4 -87e-4 -107e-4 -80e-4 -119e-4 -100e-4 -79e-4 -114e-4 -108e-4 -72e-4 -122e-4 1
-115e-4 -95e-4 -114e-4 -77e-4 -120e-4 -82e-4 -85e-4 -92e-4 -126e-4 -85e-4 -108e-4 -110e-4 -72e-4 -122e-4 -115e-4 -115e-4 -115e-4 -109e-4 -107e-4 -114e-4 -95e-4 -102e-4 -131e-4 -122e-4 -123e-4 -115e-4 -117e-4 -119e-4 -127e-4 -80e-4 -94e-4 -97e-4 -92e-4 -119e-4 -97e-4 -104e-4 -86e-4 -76e-4 -116e-4 -95e-4 -123e-4 -96e-4 -102e-4 -106e-4 -86e-4 -119e-4 -126e-4 -91e-4 -72e-4 -127e-4 -122e-4 -81e-4 -89e-4 -128e-4 -130e-4 -84e-4 -106e-4 -107e-4 -105e-4 -88e-4 -123e-4 -94e-4 -93e-4 -123e-4 -88e-4 -97e-4 -97e-4 -127e-4 -72e-4 -116e-4 1
-77e-4 -107e-4 -123e-4 -113e-4 -119e-4 -89e-4 -85e-4 -106e-4 -109e-4 -84e-4 -78e-4 -120e-4 -117e-4 -112e-4 -86e-4 -122e-4 -109e-4 -100e-4 -97e-4 -113e-4 -126e-4 -99e-4 -79e-4 -112e-4 -118e-4 -86e-4 -102e-4 -130e-4 -113e-4 -80e-4 -80e-4 -92e-4 -94e-4 -125e-4 -92e-4 -108e-4 -83e-4 -103e-4 -115e-4 -92e-4 -128e-4 -128e-4 -78e-4 -81e-4 -111e-4 -121e-4 -80e-4 -123e-4 -72e-4 -91e-4 -79e-4 -125e-4 -124e-4 -77e-4 -104e-4 -91e-4 -94e-4 -116e-4 -84e-4 -118e-4 -99e-4 -99e-4 -106e-4 -124e-4 -73e-4 -74e-4 -86e-4 -118e-4 -79e-4 -107e-4 -89e-4 1
-72e-4 -98e-4 -123e-4 -79e-4 -86e-4 -94e-4 -115e-4 -85e-4 -131e-4 -86e-4 -124e-4 -80e-4 -119e-4 -83e-4 -95e-4 -107e-4 -89e-4 -101e-4 -97e-4 -92e-4 -117e-4 -114e-4 -129e-4 -91e-4 -121e-4 -89e-4 -89e-4 -73e-4 -96e-4 -99e-4 -117e-4 -77e-4 -105e-4 -114e-4 -82e-4 -89e-4 -105e-4 -106e-4 -114e-4 -100e-4 -125e-4 -89e-4 -78e-4 -78e-4 -123e-4 -120e-4 -96e-4 -130e-4 -102e-4 -83e-4 -129e-4 -100e-4 -118e-4 -106e-4 -79e-4 -85e-4 -97e-4 -79e-4 -72e-4 -110e-4 -73e-4 -116e-4 -125e-4 -127e-4 -88e-4 -84e-4 -129e-4 -77e-4 -104e-4 -78e-4 -103e-4 -119e-4 1
-120e-4 -93e-4 -99e-4 -119e-4 -77e-4 -99e-4 -107e-4 -98e-4 -108e-4 -119e-4 -117e-4 -108e-4 -89e-4 -75e-4 -94e-4 -83e-4 -82e-4 -127e-4 -110e-4 -74e-4 -128e-4 -102e-4 -129e-4 -78e-4 -92e-4 -120e-4 -74e-4 -122e-4 -77e-4 -73e-4 -113e-4 -101e-4 -129e-4 -94e-4 -99e-4 -127e-4 -76e-4 -78e-4 -95e-4 -106e-4 -126e-4 -106e-4 -81e-4 -99e-4 -78e-4 -95e-4 -90e-4 -112e-4 -106e-4 -114e-4 -74e-4 -109e-4 -101e-4 -72e-4 -128e-4 -96e-4 -73e-4 -76e-4 -101e-4 -130e-4 -104e-4 -112e-4 -94e-4 -84e-4 -111e-4 -81e-4 -122e-4 -93e-4 -94e-4 -96e-4 -77e-4 -114e-4 -127e-4 1
-76e-4 -93e-4 -81e-4 -81e-4 -82e-4 -108e-4 -105e-4 -106e-4 -98e-4 -81e-4 -130e-4 -95e-4 -94e-4 -124e-4 -129e-4 -95e-4 -98e-4 -131e-4 -125e-4 -74e-4 -110e-4 -110e-4 -72e-4 -108e-4 -83e-4 -96e-4 -129e-4 -91e-4 -108e-4 -94e-4 -127e-4 -100e-4 -74e-4 -91e-4 -126e-4 -77e-4 -97e-4 -103e-4 -110e-4 -99e-4 -73e-4 -80e-4 -97e-4 -131e-4 -72e-4 -121e-4 -73e-4 -111e-4 -108e-4 -118e-4 -122e-4 -74e-4 -94e-4 -122e-4 -94e-4 -125e-4 -106e-4 -111e-4 -76e-4 -99e-4 -105e-4 -79e-4 -108e-4 -110e-4 -77e-4 -115e-4 -93e-4 -108e-4 -129e-4 -86e-4 -127e-4 -82e-4 -91e-4 -116e-4 1
-79e-4 -81e-4 -115e-4 -83e-4 -106e-4 -96e-4 -113e-4 -95e-4 -81e-4 -92e-4 -126e-4 -127e-4 -86e-4 -121e-4 -74e-4 -72e-4 -114e-4 -105e-4 -126e-4 -123e-4 -113e-4 -96e-4 -85e-4 -90e-4 -115e-4 -116e-4 -118e-4 -125e-4 -114e-4 -85e-4 -101e-4 -128e-4 -84e-4 -99e-4 -112e-4 -81e-4 -76e-4 -80e-4 -118e-4 -79e-4 -97e-4 -127e-4 -96e-4 -111e-4 -110e-4 -72e-4 -113e-4 -76e-4 -98e-4 -123e-4 -129e-4 -103e-4 -79e-4 -108e-4 -80e-4 -84e-4 -129e-4 -130e-4 -111e-4 -105e-4 -84e-4 -121e-4 -75e-4 -96e-4 -129e-4 -86e-4 -94e-4 -87e-4 -89e-4 -91e-4 -76e-4 -98e-4 -104e-4 -120e-4 -74e-4 1
-119e-4 -117e-4 -124e-4 -94e-4 -123e-4 -94e-4 -99e-4 -124e-4 -85e-4 -114e-4 -102e-4 -119e-4 -81e-4 -128e-4 -108e-4 -102e-4 -110e-4 -72e-4 -92e-4 -85e-4 -109e-4 -117e-4 -72e-4 -72e-4 -91e-4 -131e-4 -131e-4 -100e-4 -129e-4 -121e-4 -115e-4 -74e-4 -96e-4 -129e-4 -131e-4 -117e-4 -83e-4 -75e-4 -126e-4 -98e-4 -79e-4 -120e-4 -129e-4 -98e-4 -119e-4 -118e-4 -103e-4 -113e-4 -116e-4 -100e-4 -99e-4 -108e-4 -111e-4 -106e-4 -90e-4 -127e-4 -119e-4 -93e-4 -120e-4 -119e-4 -88e-4 -92e-4 -112e-4 -72e-4 -94e-4 -104e-4 -92e-4 -101e-4 -108e-4 -130e-4 -100e-4 -130e-4 -72e-4 -125e-4 -89e-4 -91e-4 1
-95e-4 -89e-4 -92e-4 -77e-4 -104e-4 -79e-4 -86e-4 -94e-4 -110e-4 -110e-4 -127e-4 -90e-4 -105e-4 -119e-4 -87e-4 -99e-4 -80e-4 -100e-4 -78e-4 -78e-4 -93e-4 -95e-4 -89e-4 -96e-4 -99e-4 -77e-4 -101e-4 -93e-4 -88e-4 -84e-4 -95e-4 -74e-4 -77e-4 -82e-4 -103e-4 -93e-4 -101e-4 -121e-4 -78e-4 -114e-4 -88e-4 -79e-4 -98e-4 -112e-4 -95e-4 -83e-4 -80e-4 -106e-4 -93e-4 -97e-4 -115e-4 -115e-4 -112e-4 -131e-4 -93e-4 -83e-4 -129e-4 -81e-4 -102e-4 -102e-4 -74e-4 -109e-4 -117e-4 -99e-4 -103e-4 -118e-4 -87e-4 -101e-4 -72e-4 -110e-4 -87e-4 -91e-4 -122e-4 -107e-4 -76e-4 -104e-4 -128e-4 1
-90e-4 -124e-4 -109e-4 -76e-4 -81e-4 -73e-4 -131e-4 -115e-4 -83e-4 -97e-4 -84e-4 -128e-4 -112e-4 -107e-4 -131e-4 -111e-4 -110e-4 -112e-4 -94e-4 -75e-4 -81e-4 -79e-4 -76e-4 -128e-4 -118e-4 -86e-4 -126e-4 -110e-4 -124e-4 -89e-4 -79e-4 -90e-4 -127e-4 -123e-4 -82e-4 -87e-4 -113e-4 -105e-4 -93e-4 -110e-4 -117e-4 -130e-4 -90e-4 -87e-4 -87e-4 -120e-4 -83e-4 -82e-4 -83e-4 -99e-4 -84e-4 -95e-4 -90e-4 -108e-4 -112e-4 -113e-4 -107e-4 -105e-4 -72e-4 -98e-4 -102e-4 -80e-4 -76e-4 -77e-4 -127e-4 -119e-4 -105e-4 -117e-4 -93e-4 -129e-4 -92e-4 -116e-4 -91e-4 -117e-4 -116e-4 -86e-4 -106e-4 -107e-4 1
-118e-4 -92e-4 -122e-4 -85e-4 -112e-4 -84e-4 -85e-4 -75e-4 -108e-4 -131e-4 -86e-4 -86e-4 -88e-4 -112e-4 -103e-4 -100e-4 -121e-4 -88e-4 -122e-4 -130e-4 -108e-4 -104e-4 -96e-4 -110e-4 -76e-4 -80e-4 -99e-4 -100e-4 -111e-4 -93e-4 -124e-4 -94e-4 -90e-4 -113e-4 -80e-4 -96e-4 -89e-4 -114e-4 -104e-4 -131e-4 -78e-4 -112e-4 -83e-4 -126e-4 -91e-4 -100e-4 -124e-4 -99e-4 -117e-4 -76e-4 -93e-4 -84e-4 -90e-4 -84e-4 -72e-4 -115e-4 -104e-4 -108e-4 -81e-4 -117e-4 -128e-4 -125e-4 -93e-4 -99e-4 -99e-4 -99e-4 -121e-4 -123e-4 -113e-4 -72e-4 -128e-4 -75e-4 -127e-4 -118e-4 -131e-4 -88e-4 -128e-4 -104e-4 -85e-4 1
-86e-4 -77e-4 -130e-4 -127e-4 -128e-4 -131e-4 -129e-4 -97e-4 -110e-4 -110e-4 -81e-4 -130e-4 -92e-4 -131e-4 -96e-4 -118e-4 -101e-4 -119e-4 -114e-4 -113e-4 -94e-4 -96e-4 -98e-4 -115e-4 -75e-4 -117e-4 -120e-4 -118e-4 -106e-4 -75e-4 -128e-4 -116e-4 -96e-4 -87e-4 -103e-4 -129e-4 -110e-4 -111e-4 -105e-4 -124e-4 -130e-4 -95e-4 -120e-4 -99e-4 -91e-4 -126e-4 -83e-4 -120e-4 -118e-4 -117e-4 -120e-4 -112e-4 -74e-4 -80e-4 -125e-4 -128e-4 -81e-4 -111e-4 -75e-4 -85e-4 -122e-4 -127e-4 -78e-4 -103e-4 -122e-4 -117e-4 -129e-4 -84e-4 -113e-4 -109e-4 -128e-4 -94e-4 -126e-4 -103e-4 -119e-4 -81e-4 -117e-4 -89e-4 -120e-4 -124e-4 1
-128e-4 -119e-4 -128e-4 -84e-4 -85e-4 -124e-4 -126e-4 -81e-4 -80e-4 -84e-4 -117e-4 -113e-4 -86e-4 -115e-4 -98e-4 -104e-4 -76e-4 -116e-4 -85e-4 -129e-4 -85e-4 -115e-4 -83e-4 -119e-4 -111e-4 -109e-4 -109e-4 -102e-4 -83e-4 -76e-4 -72e-4 -89e-4 -76e-4 -92e-4 -107e-4 -76e-4 -88e-4 -107e-4 -126e-4 -104e-4 -72e-4 -116e-4 -78e-4 -78e-4 -100e-4 -75e-4 -110e-4 -73e-4 -120e-4 -93e-4 -90e-4 -124e-4 -116e-4 -127e-4 -82e-4 -80e-4 -104e-4 -75e-4 -114e-4 -97e-4 -112e-4 -73e-4 -72e-4 -110e-4 -83e-4 -78e-4 -108e-4 -105e-4 -102e-4 -108e-4 -109e-4 -111e-4 -106e-4 -101e-4 -99e-4 -130e-4 -108e-4 -123e-4 -112e-4 -121e-4 -112e-4 1
-95e-4 -123e-4 -76e-4 -96e-4 -86e-4 -85e-4 -122e-4 -121e-4 -102e-4 -90e-4 -91e-4 -122e-4 -123e-4 -121e-4 -126e-4 -79e-4 -92e-4 -115e-4 -116e-4 -109e-4 -90e-4 -111e-4 -121e-4 -114e-4 -77e-4 -101e-4 -112e-4 -127e-4 -104e-4 -122e-4 -96e-4 -109e-4 -75e-4 -103e-4 -73e-4 -125e-4 -77e-4 -122e-4 -88e-4 -111e-4 -127e-4 -88e-4 -120e-4 -101e-4 -97e-4 -129e-4 -129e-4 -85e-4 -119e-4 -90e-4 -109e-4 -84e-4 -108e-4 -99e-4 -72e-4 -76e-4 -109e-4 -77e-4 -77e-4 -81e-4 -99e-4 -91e-4 -80e-4 -89e-4 -108e-4 -110e-4 -90e-4 -124e-4 -120e-4 -107e-4 -129e-4 -114e-4 -75e-4 -92e-4 -86e-4 -80e-4 -118e-4 -128e-4 -116e-4 -78e-4 -77e-4 -112e-4 1
-111e-4 -95e-4 -106e-4 -116e-4 -108e-4 -82e-4 -128e-4 -117e-4 -113e-4 -87e-4 -95e-4 -131e-4 -119e-4 -125e-4 -123e-4 -117e-4 -108e-4 -99e-4 -75e-4 -114e-4 -122e-4 -121e-4 -117e-4 -127e-4 -112e-4 -95e-4 -99e-4 -99e-4 -74e-4 -75e-4 -97e-4 -93e-4 -74e-4 -76e-4 -97e-4 -81e-4 -104e-4 -76e-4 -76e-4 -103e-4 -94e-4 -99e-4 -101e-4 -120e-4 -99e-4 -76e-4 -109e-4 -119e-4 -104e-4 -80e-4 -127e-4 -114e-4 -118e-4 -117e-4 -83e-4 -122e-4 -123e-4 -82e-4 -118e-4 -130e-4 -121e-4 -100e-4 -108e-4 -120e-4 -128e-4 -81e-4 -108e-4 -126e-4 -92e-4 -116e-4 -88e-4 -87e-4 -76e-4 -118e-4 -126e-4 -103e-4 -90e-4 -90e-4 -119e-4 -93e-4 -110e-4 -121e-4 -95e-4 1
-87e-4 -78e-4 -78e-4 -89e-4 -86e-4 -72e-4 -130e-4 -118e-4 -111e-4 -75e-4 -101e-4 -96e-4 -129e-4 -74e-4 -128e-4 -77e-4 -108e-4 -100e-4 -96e-4 -109e-4 -123e-4 -100e-4 -127e-4 -99e-4 -111e-4 -89e-4 -84e-4 -72e-4 -95e-4 -89e-4 -112e-4 -93e-4 -111e-4 -75e-4 -81e-4 -95e-4 -126e-4 -101e-4 -110e-4 -105e-4 -77e-4 -127e-4 -115e-4 -127e-4 -89e-4 -90e-4 -77e-4 -111e-4 -130e-4 -120e-4 -73e-4 -111e-4 -117e-4 -111e-4 -115e-4 -78e-4 -79e-4 -115e-4 -76e-4 -112e-4 -100e-4 -105e-4 -131e-4 -113e-4 -121e-4 -91e-4 -113e-4 -128e-4 -124e-4 -104e-4 -104e-4 -72e-4 -92e-4 -118e-4 -114e-4 -109e-4 -82e-4 -90e-4 -85e-4 -95e-4 -100e-4 -95e-4 -113e-4 -93e-4 1
-115e-4 -88e-4 -120e-4 -111e-4 -122e-4 -109e-4 -125e-4 -106e-4 -109e-4 -98e-4 -84e-4 -95e-4 -87e-4 -76e-4 -119e-4 -106e-4 -103e-4 -122e-4 -78e-4 -101e-4 -87e-4 -116e-4 -129e-4 -85e-4 -91e-4 -116e-4 -126e-4 -84e-4 -127e-4 -129e-4 -98e-4 -99e-4 -101e-4 -95e-4 -101e-4 -87e-4 -111e-4 -73e-4 -98e-4 -81e-4 -121e-4 -95e-4 -86e-4 -100e-4 -106e-4 -131e-4 -107e-4 -96e-4 -85e-4 -96e-4 -78e-4 -84e-4 -103e-4 -121e-4 -94e-4 -94e-4 -108e-4 -128e-4 -78e-4 -85e-4 -108e-4 -79e-4 -109e-4 -103e-4 -116e-4 -87e-4 -90e-4 -89e-4 -97e-4 -112e-4 -77e-4 -126e-4 -103e-4 -83e-4 -76e-4 -109e-4 -119e-4 -121e-4 -123e-4 -103e-4 -72e-4 -78e-4 -129e-4 -108e-4 -95e-4 1
-110e-4 -80e-4 -120e-4 -95e-4 -100e-4 -101e-4 -131e-4 -95e-4 -117e-4 -75e-4 -75e-4 -92e-4 -128e-4 -103e-4 -90e-4 -121e-4 -99e-4 -118e-4 -106e-4 -102e-4 -124e-4 -111e-4 -115e-4 -123e-4 -121e-4 -110e-4 -123e-4 -120e-4 -80e-4 -73e-4 -84e-4 -92e-4 -98e-4 -112e-4 -117e-4 -96e-4 -86e-4 -104e-4 -102e-4 -102e-4 -99e-4 -96e-4 -112e-4 -121e-4 -98e-4 -92e-4 -99e-4 -112e-4 -94e-4 -78e-4 -81e-4 -118e-4 -113e-4 -88e-4 -122e-4 -88e-4 -131e-4 -79e-4 -110e-4 -124e-4 -104e-4 -107e-4 -86e-4 -90e-4 -99e-4 -84e-4 -120e-4 -92e-4 -75e-4 -103e-4 -103e-4 -79e-4 -97e-4 -103e-4 -108e-4 -78e-4 -118e-4 -128e-4 -126e-4 -85e-4 -125e-4 -125e-4 -97e-4 -107e-4 -123e-4 -103e-4 1
-106e-4 -120e-4 -101e-4 -103e-4 -98e-4 -77e-4 -94e-4 -129e-4 -94e-4 -119e-4 -94e-4 -103e-4 -100e-4 -107e-4 -113e-4 -73e-4 -109e-4 -82e-4 -83e-4 -120e-4 -78e-4 -93e-4 -114e-4 -120e-4 -75e-4 -82e-4 -130e-4 -96e-4 -128e-4 -80e-4 -89e-4 -127e-4 -72e-4 -96e-4 -117e-4 -103e-4 -77e-4 -111e-4 -103e-4 -110e-4 -75e-4 -84e-4 -125e-4 -107e-4 -128e-4 -84e-4 -102e-4 -114e-4 -72e-4 -105e-4 -102e-4 -110e-4 -99e-4 -125e-4 -121e-4 -106e-4 -97e-4 -76e-4 -104e-4 -75e-4 -75e-4 -92e-4 -84e-4 -77e-4 -101e-4 -99e-4 -122e-4 -111e-4 -122e-4 -109e-4 -123e-4 -92e-4 -119e-4 -117e-4 -81e-4 -80e-4 -118e-4 -75e-4 -102e-4 -90e-4 -75e-4 -122e-4 -125e-4 -87e-4 -125e-4 -104e-4 -128e-4 1
-102e-4 -122e-4 -108e-4 -96e-4 -111e-4 -114e-4 -106e-4 -131e-4 -107e-4 -100e-4 -86e-4 -103e-4 -112e-4 -84e-4 -86e-4 -112e-4 -90e-4 -94e-4 -107e-4 -111e-4 -77e-4 -83e-4 -113e-4 -120e-4 -125e-4 -100e-4 -120e-4 -103e-4 -122e-4 -102e-4 -125e-4 -97e-4 -124e-4 -97e-4 -111e-4 -111e-4 -79e-4 -100e-4 -88e-4 -96e-4 -72e-4 -91e-4 -110e-4 -85e-4 -94e-4 -111e-4 -96e-4 -94e-4 -80e-4 -102e-4 -111e-4 -100e-4 -87e-4 -106e-4 -79e-4 -97e-4 -73e-4 -118e-4 -121e-4 -116e-4 -97e-4 -119e-4 -77e-4 -93e-4 -72e-4 -116e-4 -128e-4 -82e-4 -111e-4 -74e-4 -92e-4 -83e-4 -128e-4 -110e-4 -105e-4 -130e-4 -109e-4 -108e-4 -108e-4 -93e-4 -93e-4 -75e-4 -89e-4 -76e-4 -105e-4 -118e-4 -81e-4 -74e-4 1
-77e-4 -113e-4 -73e-4 -117e-4 -111e-4 -106e-4 -87e-4 -107e-4 -89e-4 -82e-4 -120e-4 -131e-4 -107e-4 -90e-4 -74e-4 -109e-4 -93e-4 -81e-4 -82e-4 -92e-4 -78e-4 -74e-4 -117e-4 -117e-4 -127e-4 -79e-4 -92e-4 -111e-4 -107e-4 -118e-4 -86e-4 -76e-4 -113e-4 -125e-4 -104e-4 -131e-4 -80e-4 -109e-4 -126e-4 -80e-4 -105e-4 -122e-4 -124e-4 -97e-4 -81e-4 -85e-4 -79e-4 -120e-4 -83e-4 -110e-4 -122e-4 -107e-4 -104e-4 -111e-4 -97e-4 -76e-4 -91e-4 -87e-4 -98e-4 -114e-4 -118e-4 -119e-4 -121e-4 -121e-4 -97e-4 -121e-4 -122e-4 -124e-4 -103e-4 -94e-4 -98e-4 -123e-4 -104e-4 -123e-4 -77e-4 -110e-4 -93e-4 -81e-4 -85e-4 -87e-4 -88e-4 -111e-4 -93e-4 -123e-4 -130e-4 -109e-4 -82e-4 -120e-4 -117e-4 1
-116e-4 -87e-4 -100e-4 -94e-4 -100e-4 -129e-4 -72e-4 -90e-4 -126e-4 -123e-4 -97e-4 -101e-4 -95e-4 -122e-4 -118e-4 -108e-4 -86e-4 -123e-4 -114e-4 -74e-4 -84e-4 -109e-4 -127e-4 -107e-4 -101e-4 -130e-4 -98e-4 -102e-4 -75e-4 -119e-4 -85e-4 -116e-4 -118e-4 -87e-4 -73e-4 -80e-4 -131e-4 -85e-4 -87e-4 -112e-4 -129e-4 -114e-4 -79e-4 -98e-4 -119e-4 -127e-4 -80e-4 -125e-4 -79e-4 -80e-4 -82e-4 -77e-4 -124e-4 -76e-4 -106e-4 -110e-4 -125e-4 -103e-4 -86e-4 -72e-4 -95e-4 -98e-4 -86e-4 -90e-4 -101e-4 -89e-4 -114e-4 -122e-4 -104e-4 -108e-4 -90e-4 -109e-4 -72e-4 -83e-4 -107e-4 -105e-4 -104e-4 -108e-4 -96e-4 -72e-4 -118e-4 -119e-4 -127e-4 -122e-4 -116e-4 -116e-4 -130e-4 -116e-4 -89e-4 -106e-4 1
-102e-4 -81e-4 -92e-4 -103e-4 -95e-4 -125e-4 -128e-4 -120e-4 -79e-4 -79e-4 -79e-4 -98e-4 -131e-4 -129e-4 -104e-4 -77e-4 -81e-4 -114e-4 -105e-4 -123e-4 -76e-4 -116e-4 -87e-4 -82e-4 -89e-4 -108e-4 -74e-4 -105e-4 -82e-4 -110e-4 -94e-4 -84e-4 -128e-4 -99e-4 -102e-4 -123e-4 -87e-4 -73e-4 -98e-4 -108e-4 -94e-4 -128e-4 -109e-4 -124e-4 -78e-4 -76e-4 -116e-4 -91e-4 -91e-4 -124e-4 -104e-4 -122e-4 -80e-4 -130e-4 -108e-4 -123e-4 -122e-4 -113e-4 -130e-4 -101e-4 -91e-4 -130e-4 -101e-4 -127e-4 -83e-4 -81e-4 -94e-4 -104e-4 -126e-4 -101e-4 -97e-4 -93e-4 -99e-4 -125e-4 -123e-4 -97e-4 -77e-4 -88e-4 -86e-4 -106e-4 -90e-4 -93e-4 -97e-4 -105e-4 -116e-4 -73e-4 -98e-4 -107e-4 -101e-4 -78e-4 -85e-4 1
-111e-4 -103e-4 -124e-4 -127e-4 -118e-4 -94e-4 -92e-4 -76e-4 -87e-4 -108e-4 -125e-4 -125e-4 -109e-4 -125e-4 -75e-4 -73e-4 -119e-4 -124e-4 -87e-4 -90e-4 -94e-4 -126e-4 -131e-4 -99e-4 -104e-4 -73e-4 -116e-4 -126e-4 -112e-4 -100e-4 -92e-4 -128e-4 -95e-4 -104e-4 -96e-4 -112e-4 -106e-4 -91e-4 -129e-4 -89e-4 -93e-4 -130e-4 -114e-4 -73e-4 -92e-4 -101e-4 -103e-4 -117e-4 -114e-4 -73e-4 -76e-4 -111e-4 -82e-4 -101e-4 -103e-4 -97e-4 -128e-4 -114e-4 -99e-4 -120e-4 -84e-4 -86e-4 -103e-4 -102e-4 -113e-4 -94e-4 -94e-4 -120e-4 -111e-4 -99e-4 -89e-4 -106e-4 -83e-4 -89e-4 -87e-4 -105e-4 -88e-4 -96e-4 -93e-4 -106e-4 -101e-4 -83e-4 -91e-4 -117e-4 -112e-4 -130e-4 -127e-4 -122e-4 -100e-4 -79e-4 -74e-4 -124e-4 1
-79e-4 -108e-4 -115e-4 -77e-4 -78e-4 -112e-4 -81e-4 -97e-4 -75e-4 -112e-4 -123e-4 -125e-4 -99e-4 -123e-4 -102e-4 -77e-4 -129e-4 -103e-4 -101e-4 -85e-4 -95e-4 -73e-4 -111e-4 -97e-4 -108e-4 -123e-4 -86e-4 -131e-4 -97e-4 -119e-4 -82e-4 -114e-4 -92e-4 -80e-4 -127e-4 -81e-4 -102e-4 -113e-4 -131e-4 -90e-4 -114e-4 -85e-4 -99e-4 -87e-4 -130e-4 -95e-4 -106e-4 -124e-4 -125e-4 -88e-4 -111e-4 -93e-4 -92e-4 -91e-4 -87e-4 -87e-4 -95e-4 -72e-4 -75e-4 -103e-4 -126e-4 -92e-4 -100e-4 -98e-4 -110e-4 -94e-4 -76e-4 -88e-4 -129e-4 -119e-4 -121e-4 -128e-4 -92e-4 -124e-4 -80e-4 -129e-4 -124e-4 -96e-4 -98e-4 -112e-4 -83e-4 -81e-4 -119e-4 -121e-4 -97e-4 -122e-4 -117e-4 -76e-4 -118e-4 -126e-4 -99e-4 -109e-4 -74e-4 1
-87e-4 -78e-4 -95e-4 -104e-4 -114e-4 -92e-4 -123e-4 -113e-4 -95e-4 -80e-4 -116e-4 -127e-4 -77e-4 -93e-4 -115e-4 -128e-4 -72e-4 -130e-4 -104e-4 -92e-4 -113e-4 -78e-4 -101e-4 -104e-4 -104e-4 -78e-4 -80e-4 -127e-4 -120e-4 -118e-4 -82e-4 -88e-4 -129e-4 -72e-4 -91e-4 -79e-4 -83e-4 -104e-4 -77e-4 -105e-4 -109e-4 -109e-4 -99e-4 -73e-4 -122e-4 -120e-4 -81e-4 -117e-4 -117e-4 -80e-4 -128e-4 -108e-4 -127e-4 -76e-4 -103e-4 -111e-4 -79e-4 -118e-4 -117e-4 -115e-4 -122e-4 -87e-4 -74e-4 -86e-4 -98e-4 -107e-4 -125e-4 -101e-4 -88e-4 -85e-4 -74e-4 -72e-4 -81e-4 -92e-4 -131e-4 -101e-4 -112e-4 -115e-4 -82e-4 -81e-4 -87e-4 -113e-4 -74e-4 -118e-4 -80e-4 -123e-4 -87e-4 -91e-4 -107e-4 -89e-4 -129e-4 -81e-4 -82e-4 -107e-4 1
-102e-4 -97e-4 -76e-4 -130e-4 -123e-4 -117e-4 -77e-4 -100e-4 -90e-4 -125e-4 -75e-4 -113e-4 -87e-4 -92e-4 -104e-4 -119e-4 -98e-4 -110e-4 -125e-4 -116e-4 -116e-4 -100e-4 -95e-4 -124e-4 -120e-4 -100e-4 -109e-4 -86e-4 -90e-4 -93e-4 -91e-4 -74e-4 -92e-4 -104e-4 -106e-4 -96e-4 -105e-4 -78e-4 -83e-4 -130e-4 -91e-4 -106e-4 -76e-4 -122e-4 -104e-4 -123e-4 -128e-4 -113e-4 -107e-4 -92e-4 -104e-4 -91e-4 -125e-4 -119e-4 -93e-4 -114e-4 -101e-4 -93e-4 -104e-4 -115e-4 -99e-4 -78e-4 -82e-4 -125e-4 -111e-4 -81e-4 -122e-4 -96e-4 -86e-4 -97e-4 -81e-4 -115e-4 -88e-4 -74e-4 -88e-4 -130e-4 -96e-4 -89e-4 -85e-4 -73e-4 -125e-4 -82e-4 -108e-4 -102e-4 -115e-4 -83e-4 -125e-4 -113e-4 -123e-4 -80e-4 -126e-4 -105e-4 -86e-4 -107e-4 -130e-4 1
-101e-4 -94e-4 -85e-4 -123e-4 -82e-4 -82e-4 -96e-4 -106e-4 -100e-4 -80e-4 -78e-4 -82e-4 -117e-4 -99e-4 -130e-4 -107e-4 -80e-4 -128e-4 -105e-4 -93e-4 -126e-4 -116e-4 -88e-4 -129e-4 -74e-4 -102e-4 -126e-4 -113e-4 -92e-4 -129e-4 -109e-4 -82e-4 -129e-4 -127e-4 -127e-4 -79e-4 -129e-4 -94e-4 -112e-4 -109e-4 -112e-4 -126e-4 -97e-4 -101e-4 -92e-4 -109e-4 -77e-4 -111e-4 -77e-4 -82e-4 -121e-4 -75e-4 -91e-4 -109e-4 -75e-4 -98e-4 -116e-4 -111e-4 -93e-4 -117e-4 -116e-4 -91e-4 -82e-4 -87e-4 -118e-4 -112e-4 -112e-4 -78e-4 -97e-4 -111e-4 -86e-4 -112e-4 -94e-4 -131e-4 -89e-4 -101e-4 -115e-4 -76e-4 -89e-4 -81e-4 -117e-4 -122e-4 -116e-4 -76e-4 -121e-4 -126e-4 -115e-4 -106e-4 -119e-4 -123e-4 -121e-4 -79e-4 -96e-4 -73e-4 -81e-4 -77e-4 1
-78e-4 -92e-4 -127e-4 -111e-4 -107e-4 -73e-4 -86e-4 -118e-4 -121e-4 -129e-4 -103e-4 -118e-4 -106e-4 -81e-4 -124e-4 -87e-4 -74e-4 -112e-4 -82e-4 -117e-4 -85e-4 -91e-4 -113e-4 -99e-4 -81e-4 -90e-4 -103e-4 -110e-4 -126e-4 -127e-4 -127e-4 -79e-4 -117e-4 -124e-4 -98e-4 -102e-4 -86e-4 -79e-4 -96e-4 -102e-4 -131e-4 -93e-4 -121e-4 -102e-4 -104e-4 -97e-4 -124e-4 -119e-4 -131e-4 -116e-4 -112e-4 -118e-4 -98e-4 -93e-4 -113e-4 -73e-4 -112e-4 -115e-4 -73e-4 -109e-4 -114e-4 -113e-4 -128e-4 -130e-4 -76e-4 -131e-4 -91e-4 -82e-4 -77e-4 -103e-4 -129e-4 -118e-4 -127e-4 -111e-4 -103e-4 -89e-4 -112e-4 -124e-4 -116e-4 -88e-4 -76e-4 -124e-4 -119e-4 -130e-4 -119e-4 -91e-4 -74e-4 -123e-4 -92e-4 -93e-4 -88e-4 -75e-4 -89e-4 -130e-4 -103e-4 -85e-4 -130e-4 1
-96e-4 -117e-4 -78e-4 -101e-4 -120e-4 -78e-4 -97e-4 -73e-4 -131e-4 -117e-4 -123e-4 -127e-4 -130e-4 -76e-4 -123e-4 -111e-4 -73e-4 -95e-4 -126e-4 -98e-4 -97e-4 -115e-4 -119e-4 -106e-4 -131e-4 -97e-4 -114e-4 -109e-4 -115e-4 -97e-4 -107e-4 -76e-4 -106e-4 -98e-4 -98e-4 -97e-4 -102e-4 -114e-4 -126e-4 -120e-4 -83e-4 -101e-4 -95e-4 -106e-4 -123e-4 -74e-4 -92e-4 -118e-4 -98e-4 -130e-4 -98e-4 -128e-4 -77e-4 -111e-4 -122e-4 -117e-4 -111e-4 -106e-4 -129e-4 -75e-4 -105e-4 -85e-4 -78e-4 -94e-4 -101e-4 -78e-4 -99e-4 -75e-4 -81e-4 -127e-4 -80e-4 -87e-4 -129e-4 -123e-4 -96e-4 -105e-4 -97e-4 -107e-4 -97e-4 -114e-4 -94e-4 -129e-4 -118e-4 -119e-4 -112e-4 -86e-4 -107e-4 -112e-4 -73e-4 -98e-4 -130e-4 -72e-4 -95e-4 -114e-4 -119e-4 -97e-4 -98e-4 -84e-4 1
-97e-4 -75e-4 -121e-4 -117e-4 -126e-4 -118e-4 -101e-4 -121e-4 -128e-4 -89e-4 -78e-4 -106e-4 -75e-4 -113e-4 -131e-4 -122e-4 -80e-4 -125e-4 -78e-4 -129e-4 -86e-4 -94e-4 -104e-4 -101e-4 -120e-4 -79e-4 -118e-4 -95e-4 -102e-4 -80e-4 -89e-4 -72e-4 -125e-4 -76e-4 -89e-4 -106e-4 -76e-4 -117e-4 -127e-4 -123e-4 -110e-4 -99e-4 -101e-4 -100e-4 -99e-4 -89e-4 -108e-4 -104e-4 -79e-4 -77e-4 -94e-4 -116e-4 -77e-4 -103e-4 -115e-4 -106e-4 -109e-4 -107e-4 -80e-4 -95e-4 -117e-4 -107e-4 -74e-4 -92e-4 -76e-4 -125e-4 -120e-4 -88e-4 -76e-4 -93e-4 -91e-4 -80e-4 -109e-4 -127e-4 -130e-4 -105e-4 -75e-4 -94e-4 -100e-4 -128e-4 -83e-4 -102e-4 -74e-4 -124e-4 -91e-4 -90e-4 -83e-4 -117e-4 -102e-4 -109e-4 -99e-4 -126e-4 -75e-4 -110e-4 -88e-4 -129e-4 -114e-4 -78e-4 -94e-4 1
