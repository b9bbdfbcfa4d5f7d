district,province,area,unit
Bahawalpur,Punjab,1685000,bigha
Chakwal,Punjab,318500,acre
Faisalabad,Punjab,1176000,acre
Jhelum,Punjab,231400,acre
Okara,Punjab,852300,acre
Sheikhupura,Punjab,689100,acre
Badin,Sindh,1254000,jarib
Kashmore,Sindh,148700,acre
Larkana,Sindh,337200,acre
Sanghar,Sindh,921800,acre
Mardan,Khyber Pakhtunkhwa,112790,hectare
Swat,Khyber Pakhtunkhwa,97280,hectare
Jaffarabad,Balochistan,436500,jarib
Pishin,Balochistan,31450,hectare
