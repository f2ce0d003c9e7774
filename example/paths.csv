name,height,wkt
Ghat lane,,"LINESTRING (468500 780430, 468430 780490, 468370 780520)"
School lane,,"LINESTRING (468500 780430, 468610 780520, 468700 780620)"
Sluice path,20.00,"LINESTRING (468700 780620, 468800 780700)"
Embankment road,21.20,"LINESTRING (468800 780700, 468760 781000, 468772 781170)"
Bazar road,20.70,"LINESTRING (468772 781170, 469120 781130, 469330 780980)"
Upazila road,21.10,"LINESTRING (469330 780980, 469520 781060, 469700 781200)"
Field path,,"LINESTRING (468800 780700, 469000 780860, 469330 780980)"
Clinic lane,,"LINESTRING (469330 780980, 469470 780850, 469560 780700)"
