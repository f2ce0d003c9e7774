reading,Upper reach,Lower reach
18.00,17.90,17.75
19.00,18.88,18.74
20.00,19.84,19.72
21.00,20.78,20.68
22.00,21.70,21.62
