name,x,y
Char Para,468500,780430
Uttar Gram,469330,780980
