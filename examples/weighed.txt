bar olympic: 45 lb, sleeve 16 in
own: 1 x 45.8 lb, 36 mm thick
own: 1 x 45.6 lb, 36 mm thick
own: 1 x 46.1 lb, 36 mm thick
own: 1 x 24.8 lb, 30 mm thick
own: 1 x 24.3 lb, 30 mm thick
own: 1 x 24.6 lb, 30 mm thick
own: 1 x 10 lb, 22 mm thick
own: 1 x 10 lb, 22 mm thick
sale: 1.25 lb, 8 mm thick, 5 each
sale: 10 lb, 22 mm thick, 13 each
sale: 1.25 kg, 12 mm thick, 5 each
sale: 10 kg, 30 mm thick, 32 each
sale: 5 lb, 16 mm thick, 7 each
sale: 25 lb, 30 mm thick, 26 each
sale: 2.5 lb, 12 mm thick, 6 each
sale: 0.5 kg, 8 mm thick, 5 each
sale: 5 kg, 22 mm thick, 16 each
lift squat: olympic, 125 lb, 145 lb, 185 lb, 190 lb, 260 lb, 295 lb
lift bench: olympic, 135 lb, 165 lb, 185 lb, 200 lb, 225 lb
lift deadlift: olympic, 120 lb, 260 lb, 290 lb, 310 lb
tolerance: 0.5 lb
budget: 200
