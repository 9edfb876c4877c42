SHOPPING LIST
  buy              price   cost  needed for
  1 x 5 lb     6.00 each   6.00  100 kg on olympic, 75 lb on olympic, 80 lb on olympic and 1 more
  2 x 1.25 kg  4.00 each   8.00  100 kg on olympic, 80 lb on olympic
  total                   14.00  of a budget of 20.00
  With these you can load 10 of 12 planned weights.

PURCHASES COMPARED
                cost     loads  buy
  over budget  22.00  12 of 12  1 x 5 lb, 2 x 2.5 lb, 2 x 0.5 kg
  recommended  14.00  10 of 12  1 x 5 lb, 2 x 1.25 kg
  cheaper       6.00   8 of 12  1 x 5 lb
  today         0.00   6 of 12  nothing

WHY YOUR OWN PLATES FALL SHORT
  too few plates of these sizes: it takes another 2 x 20 kg
    100 kg on olympic  nearest: ~92.986 kg or ~101.235 kg  fixed by the list
  too few plates: the bar and all of them come to only ~333.185 lb
    345 lb on olympic  nearest: ~333.185 lb  over budget
  too few plates of these sizes: it takes another 1 x 5 lb
    75 lb on olympic  nearest: 65 lb or 95 lb  fixed by the list
    45 lb on curl     nearest: 35 lb or 65 lb  fixed by the list
  every plate is a multiple of 5 lb or 20 kg, so the bar only goes up in steps of 10 lb and 40 kg
    80 lb on olympic    nearest: 65 lb or 95 lb  fixed by the list
    82.5 lb on olympic  nearest: 65 lb or 95 lb  over budget

LOADING ORDERS
  squat on olympic: 26 plate moves, with unloading
    planned       loaded  moves  each side, inside first
     135 lb       135 lb      2  45 lb
     185 lb       185 lb      2  45 lb, 25 lb
     100 kg  ~100.022 kg      6  left:  45 lb, 25 lb, 5 lb, 10 lb, 1.25 kg
                                 right: 45 lb, 25 lb, 10 lb, 5 lb, 1.25 kg
     245 lb       245 lb      7  left:  45 lb, 25 lb, 5 lb, 25 lb
                                 right: 45 lb, 25 lb, 10 lb, 10 lb, 10 lb
     345 lb            -      -  can't be loaded

  press on olympic: 12 plate moves, with unloading
    planned      loaded  moves  each side, inside first
      65 lb       65 lb      2  10 lb
      75 lb       75 lb      2  10 lb, 5 lb
      80 lb  ~80.512 lb      2  10 lb, 5 lb, 1.25 kg
    82.5 lb           -      -  can't be loaded

  curls on curl: 20 plate moves, with unloading
    planned  loaded  moves  each side, inside first
      45 lb   45 lb      4  10 lb, 5 lb
      65 lb   65 lb      6  25 lb
     125 lb  125 lb      6  45 lb, 10 lb
