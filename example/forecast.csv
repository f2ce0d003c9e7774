time,reading
2027-07-14 06:00,18.60
2027-07-15 06:00,19.90
2027-07-16 06:00,21.10
2027-07-17 06:00,20.70
