plot,community,altitude,capacity,latitude,longitude
Hatun Pampa,Amaru,4100,24,-13.401,-71.801
Qocha Pata,Amaru,4150,24,-13.404,-71.798
Mayu Pata,Sacaca,3750,11,-13.371,-71.851
Wayq'o,Sacaca,3800,10,-13.374,-71.847
Inti Moqo,Paru Paru,3900,10,-13.430,-71.760
