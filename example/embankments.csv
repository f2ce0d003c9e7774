name,crest,wkt
North embankment,21.20,"LINESTRING (468790 781440, 468760 781000, 468800 780700)"
Sluice,20.10,"LINESTRING (468800 780700, 468805 780640)"
South embankment,21.00,"LINESTRING (468805 780640, 468830 780300, 468780 780000)"
