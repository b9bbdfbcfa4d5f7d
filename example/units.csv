unit,hectares,province,district
hectare,1,,
acre,0.40468564224,,
kanal,0.05058570528,,
marla,0.002529285264,,
bigha,0.20234282112,Punjab,
jarib,0.20234282112,,
jarib,0.2,Balochistan,
bigha,0.25,Punjab,Bahawalpur
