zone,plot
Plateau frost,Hatun Pampa
Plateau frost,Qocha Pata
River blight,Mayu Pata
River blight,Wayq'o
East hail,Qocha Pata
East hail,Inti Moqo
