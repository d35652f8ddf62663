variety,stock,reserve,copies,min_altitude,max_altitude,latitude,longitude
Puma Maki,24,4,2,3700,4200,-13.400,-71.800
Qachun Waqachi,22,2,2,3600,4000,-13.370,-71.850
Ruk'i,18,2,2,4100,4500,-13.400,-71.800
Yana Suytu,13,1,2,3700,4200,-13.400,-71.800
Puka Huayro,3,2,2,3600,4000,-13.370,-71.850
