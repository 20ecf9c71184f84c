cheese-2026 with Valley Dairy

Reset       Averaged                  Formula   Price  Why
2026-01-01  2025-11-01 to 2025-12-31   2.5000  2.5000  opening price
2026-02-01  2025-12-01 to 2026-01-31   2.5750  2.5750  follows the index
2026-03-01  2026-01-01 to 2026-02-28   2.8111  2.6780  rise limited
2026-04-01  2026-02-01 to 2026-03-31   2.7500  2.7500  follows the index

Delivery  Date        Quantity   Price  Charged  Adjusted  Now due  Corrected
V-101     2026-01-14      1200  2.5000  3000.00      0.00     0.00    3000.00
V-102     2026-02-11    1150.5  2.5750  2876.25      0.00    86.29    2962.54
V-103     2026-03-11      1300  2.6780  3380.00      0.00   101.40    3481.40
V-104     2026-04-15      1250  2.7500  3380.00      0.00    57.50    3437.50

oil-2026 with Prairie Mills

Reset       Averaged                  Formula    Price  Why
2026-01-01  2025-12-01 to 2025-12-31  40.0000  40.0000  opening price
2026-02-01  2026-01-01 to 2026-01-31  39.2000  40.0000  below the minimum move
2026-03-01  2026-02-01 to 2026-02-28  37.6320  37.6320  follows the index
2026-04-01  2026-03-01 to 2026-03-31  33.3200  34.6320  fall limited

Delivery  Date        Quantity    Price  Charged  Adjusted  Now due  Corrected
P-7       2026-02-03        80  40.0000  3200.00      0.00     0.00    3200.00
P-8       2026-03-03        75  37.6320  3000.00   -100.00   -77.60    2822.40
P-9       2026-04-07        90  34.6320  3600.00      0.00  -483.12    3116.88

Supplier       Amount  Note
Valley Dairy   245.19  debit: the buyer pays
Prairie Mills  560.72  credit: the supplier pays back
