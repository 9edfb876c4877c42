bar olympic: 45 lb, sleeve 16 in
bar curl: 15 lb, sleeve 3 in

own: 2 x 45 lb, 1.4 in thick
own: 2 x 20 kg, 55 mm thick
own: 3 x 25 lb, 1.2 in thick
own: 3 x 10 lb, 0.9 in thick
own: 1 x 5 lb, 0.6 in thick

sale: 25 lb, 1.2 in thick, 24 each, 1 in stock
sale: 5 lb, 0.6 in thick, 6 each
sale: 2.5 lb, 0.5 in thick, 9 a pair
sale: 1.25 kg, 12 mm thick, 4 each
sale: 0.5 kg, 8 mm thick, 7 a pair

lift squat: olympic, 135 lb, 185 lb, 100 kg, 245 lb, 345 lb
lift press: olympic, 65 lb, 75 lb, 80 lb, 82.5 lb
lift curls: curl, 45 lb, 65 lb, 125 lb

tolerance: 1 lb
budget: 20
