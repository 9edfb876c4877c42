SHOPPING LIST
  buy           price   cost  needed for
  3 x 5 lb  7.00 each  21.00  155 lb on olympic + 30 lb on db
  total                21.00
  With these you can load every planned weight.

PURCHASES COMPARED
                cost   loads  buy
  recommended  21.00  4 of 4  3 x 5 lb
  cheaper      14.00  3 of 4  2 x 5 lb
  today         0.00  2 of 4  nothing

WHY YOUR OWN PLATES FALL SHORT
  too few plates to load them at once: it takes another 2 x 5 lb
    20 lb on db  nearest: 10 lb or 30 lb  fixed by the list
  too few plates to load them at once: it takes another 2 x 10 lb
    155 lb on olympic + 30 lb on db  fixed by the list

LOADING ORDERS
  press on db (a pair): 16 plate moves, with unloading
    planned  loaded  moves  each side, inside first
      20 lb   20 lb      4  5 lb
      30 lb   30 lb      7  left 1:  10 lb
                            right 1: 10 lb
                            left 2:  10 lb
                            right 2: 5 lb, 5 lb

  bench on olympic (superset with row): 14 plate moves, with unloading
    planned  loaded  moves  each side, inside first
      95 lb   95 lb      2  25 lb
     155 lb  155 lb      6  left:  45 lb, 5 lb, 5 lb
                            right: 25 lb, 25 lb, 5 lb

  row on db (a pair, superset with bench): 10 plate moves, with unloading
    planned  loaded  moves  each side, inside first
      30 lb   30 lb      5  left 1:  10 lb
                            right 1: 10 lb
                            left 2:  10 lb
                            right 2: 5 lb, 5 lb
      30 lb   30 lb      0  left 1:  10 lb
                            right 1: 10 lb
                            left 2:  10 lb
                            right 2: 5 lb, 5 lb
