bar olympic: 45 lb, sleeve 16 in
bar db: 10 lb, sleeve 5 in, a pair

own: 2 x 45 lb, 36 mm thick
own: 2 x 25 lb, 30 mm thick
own: 3 x 10 lb, 22 mm thick
own: 2 x 5 lb, 16 mm thick

sale: 25 lb, 30 mm thick, 26 each
sale: 10 lb, 22 mm thick, 13 each
sale: 5 lb, 16 mm thick, 7 each

lift press: db, 20 lb, 30 lb
lift bench: olympic, 95 lb, 155 lb
lift row: db, 30 lb, 30 lb
superset: bench, row
