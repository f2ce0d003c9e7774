village,name,x,y,height,shelter
Char Para,Ferry ghat,468370,780520,,
Char Para,Mosque,468530,780380,,
Char Para,Tube well,468590,780500,,
Char Para,Jute store,468620,780280,,
Char Para,Raised school,468700,780620,21.80,yes
Char Para,High school,469700,781200,22.50,yes
Uttar Gram,Bazar,469120,781130,,
Uttar Gram,Seed beds,469180,780640,,
Uttar Gram,Temple,469380,781030,,
Uttar Gram,Clinic,469560,780700,,
Uttar Gram,High school,469700,781200,22.50,yes
Uttar Gram,Union office,469000,780860,21.50,yes
