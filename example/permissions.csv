variety,community
Puma Maki,Amaru
Puma Maki,Sacaca
Qachun Waqachi,Sacaca
Qachun Waqachi,Paru Paru
Ruk'i,Amaru
Ruk'i,Paru Paru
Yana Suytu,Amaru
Puka Huayro,Sacaca
