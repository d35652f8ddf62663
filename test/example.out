Varieties that one zone's loss would wipe out
  Zone lost              Old plan  New plan
  Plateau frost                 3         2
  River blight                  2         1
  East hail                     0         0
  (exposed to any zone)         5         3

Varieties still exposed
  Ruk'i        Plateau frost  there's no plot at the right altitude for a safe copy
  Yana Suytu   Plateau frost  needs permission for Sacaca or Paru Paru
  Puka Huayro  River blight   there's only one tuber to plant

Planting list for Amaru
  Hatun Pampa: 24 of 24 tubers
    Puma Maki   10
    Ruk'i        8
    Yana Suytu   6
  Qocha Pata: 14 of 24 tubers
    Ruk'i       8
    Yana Suytu  6

Planting list for Sacaca
  Mayu Pata: 11 of 11 tubers
    Puma Maki    10  (old plan: Qocha Pata)
    Puka Huayro   1
  Wayq'o: 10 of 10 tubers
    Qachun Waqachi  10

Planting list for Paru Paru
  Inti Moqo: 10 of 10 tubers
    Qachun Waqachi  10  (old plan: Mayu Pata)

Seed stock
  Variety         Copies  Planted  Reserved  Stock
  Puma Maki       2 of 2       20         4     24
  Qachun Waqachi  2 of 2       20         2     22
  Ruk'i           2 of 2       16         2     18
  Yana Suytu      2 of 2       12         1     13
  Puka Huayro     1 of 2        1         2      3
