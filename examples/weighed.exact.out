SHOPPING LIST
  buy              price    cost  needed for
  4 x 25 lb   26.00 each  104.00  185 lb, 165 lb
  3 x 5 lb     7.00 each   21.00  185 lb, 135 lb
  2 x 2.5 lb   6.00 each   12.00  185 lb, 135 lb, 225 lb and 1 more
  4 x 0.5 kg   5.00 each   20.00  190 lb, 200 lb, 225 lb
  total                   157.00  of a budget of 200.00
  With these you can load every planned weight.

PURCHASES COMPARED
                 cost     loads  buy
  recommended  157.00  13 of 13  4 x 25 lb, 3 x 5 lb, 2 x 2.5 lb, 4 x 0.5 kg
  cheaper      134.00  12 of 13  3 x 25 lb, 2 x 5 lb, 2 x 1.25 kg, 2 x 2.5 lb, 4 x 0.5 kg
  cheaper      115.00  11 of 13  2 x 25 lb, 3 x 5 lb, 2 x 1.25 kg, 2 x 2.5 lb, 4 x 0.5 kg
  cheaper      111.00  10 of 13  2 x 25 lb, 1 x 10 lb, 2 x 5 lb, 2 x 2.5 lb, 4 x 0.5 kg
  today          0.00   0 of 13  nothing

WHY YOUR OWN PLATES FALL SHORT
  too few plates of these sizes: it takes another 6 x 10 lb
    125 lb  nearest: 65 lb or 185.8 lb  fixed by the list
  too few plates of these sizes: it takes another 8 x 10 lb
    145 lb  nearest: 65 lb or 185.8 lb  fixed by the list
  too few plates of these sizes: it takes another 1 x 45.6 lb, 1 x 24.6 lb
    185 lb  nearest: 65 lb or 185.8 lb  fixed by the list
  no number of plates of these sizes makes it within the sleeve
    190 lb  nearest: 185.8 lb or 205.8 lb  fixed by the list
    200 lb  nearest: 185.8 lb or 205.8 lb  fixed by the list
    120 lb  nearest: 65 lb or 185.8 lb     fixed by the list
  too few plates of these sizes: it takes another 1 x 24.8 lb, 5 x 24.3 lb
    260 lb  nearest: 205.8 lb  fixed by the list
  too few plates: the bar and all of them come to only 276.2 lb
    295 lb  nearest: 205.8 lb  fixed by the list
    290 lb  nearest: 205.8 lb  fixed by the list
    310 lb  nearest: 205.8 lb  fixed by the list
  too few plates of these sizes: it takes another 1 x 24.8 lb, 2 x 10 lb
    135 lb  nearest: 65 lb or 185.8 lb  fixed by the list
  too few plates of these sizes: it takes another 10 x 10 lb
    165 lb  nearest: 65 lb or 185.8 lb  fixed by the list
  too few plates of these sizes: it takes another 1 x 45.6 lb, 1 x 24.6 lb, 2 x 10 lb
    225 lb  nearest: 205.8 lb  fixed by the list

LOADING ORDERS
  squat on olympic: 74 plate moves, with unloading
    planned       loaded  moves  each side, inside first
     125 lb       125 lb      6  25 lb, 10 lb, 5 lb
     145 lb       145 lb      6  25 lb, 25 lb
     185 lb       185 lb      7  left:  25 lb, 25 lb, 10 lb, 10 lb
                                 right: 25 lb, 25 lb, 5 lb, 5 lb, 5 lb, 2.5 lb, 2.5 lb
     190 lb  ~190.209 lb     19  left:  46.1 lb, 24.3 lb, 0.5 kg, 0.5 kg
                                 right: 45.8 lb, 24.6 lb, 0.5 kg, 0.5 kg
     260 lb       260 lb     15  left:  46.1 lb, 24.3 lb, 24.6 lb, 10 lb, 2.5 lb
                                 right: 25 lb, 25 lb, 5 lb, 25 lb, 25 lb, 2.5 lb
     295 lb     295.4 lb     11  left:  46.1 lb, 24.3 lb, 25 lb, 24.8 lb, 5 lb
                                 right: 25 lb, 25 lb, 5 lb, 45.6 lb, 24.6 lb

  bench on olympic: 60 plate moves, with unloading
    planned       loaded  moves  each side, inside first
     135 lb       135 lb      9  left:  25 lb, 10 lb, 5 lb, 5 lb
                                 right: 25 lb, 10 lb, 5 lb, 2.5 lb, 2.5 lb
     165 lb       165 lb      7  25 lb, 10 lb, 25 lb
     185 lb       185 lb      5  left:  25 lb, 10 lb, 25 lb, 5 lb, 5 lb
                                 right: 25 lb, 10 lb, 25 lb, 5 lb, 2.5 lb, 2.5 lb
     200 lb  ~200.209 lb     21  left:  46.1 lb, 24.3 lb, 5 lb, 0.5 kg, 0.5 kg
                                 right: 45.8 lb, 24.6 lb, 5 lb, 0.5 kg, 0.5 kg
     225 lb  ~225.209 lb      4  left:  46.1 lb, 24.3 lb, 5 lb, 0.5 kg, 0.5 kg, 10 lb, 2.5 lb
                                 right: 45.8 lb, 24.6 lb, 5 lb, 0.5 kg, 0.5 kg, 10 lb, 2.5 lb

  deadlift on olympic: 40 plate moves, with unloading
    planned    loaded  moves  each side, inside first
     120 lb    120 lb      6  left:  10 lb, 2.5 lb, 25 lb
                              right: 25 lb, 2.5 lb, 10 lb
     260 lb    260 lb      9  left:  10 lb, 2.5 lb, 46.1 lb, 24.3 lb, 24.6 lb
                              right: 25 lb, 2.5 lb, 25 lb, 25 lb, 25 lb, 5 lb
     290 lb  290.4 lb      9  left:  10 lb, 2.5 lb, 46.1 lb, 24.3 lb, 24.8 lb, 10 lb, 5 lb
                              right: 25 lb, 2.5 lb, 25 lb, 45.6 lb, 24.6 lb
     310 lb  310.4 lb      4  left:  10 lb, 2.5 lb, 46.1 lb, 24.3 lb, 24.8 lb, 25 lb
                              right: 25 lb, 2.5 lb, 25 lb, 45.6 lb, 24.6 lb, 10 lb
