village,crop,area,unit
BAH-01,Wheat,626,bigha
BAH-01,Cotton,440,bigha
BAH-01,Sugarcane,139,bigha
BAH-01,Fodder,274,bigha
BAH-02,Wheat,305,acre
BAH-02,Cotton,237,acre
BAH-02,Sugarcane,34,acre
BAH-02,Fodder,110,acre
BAH-02,Oilseeds,38,acre
BAH-03,Wheat,349,acre
BAH-03,Cotton,94,acre
BAH-03,Sugarcane,37,acre
BAH-03,Fodder,64,acre
BAH-03,Oilseeds,55,acre
BAH-04,Wheat,409,bigha
BAH-04,Cotton,428,bigha
BAH-04,Fodder,108,bigha
BAH-04,Oilseeds,41,bigha
BAH-05,Wheat,142,acre
BAH-05,Cotton,291,acre
BAH-05,Sugarcane,45,acre
BAH-05,Fodder,39,acre
BAH-06,Wheat,156,acre
BAH-06,Cotton,240,acre
BAH-06,Sugarcane,105,acre
BAH-06,Fodder,84,acre
BAH-07,Wheat,213,bigha
BAH-07,Cotton,280,bigha
BAH-07,Fodder,100,bigha
BAH-07,Oilseeds,94,bigha
BAH-08,Wheat,492,bigha
BAH-08,Cotton,626,bigha
BAH-09,Wheat,266,acre
BAH-09,Cotton,123,acre
BAH-10,Wheat,807,bigha
BAH-10,Cotton,872,bigha
BAH-10,Fodder,188,bigha
BAH-10,Oilseeds,128,bigha
FAI-01,Wheat,294,acre
FAI-01,Sugarcane,171,acre
FAI-01,Fodder,94,acre
FAI-01,Maize,81,acre
FAI-01,Rice,130,acre
FAI-02,Wheat,1535,kanal
FAI-02,Sugarcane,1347,kanal
FAI-02,Fodder,595,kanal
FAI-02,Maize,432,kanal
FAI-02,Rice,427,kanal
FAI-03,Wheat,4812,kanal
FAI-03,Sugarcane,551,kanal
FAI-03,Fodder,920,kanal
FAI-03,Maize,440,kanal
FAI-04,Wheat,389,acre
FAI-04,Sugarcane,134,acre
FAI-04,Fodder,122,acre
FAI-04,Maize,75,acre
FAI-04,Rice,65,acre
FAI-05,Wheat,360,acre
FAI-05,Sugarcane,349,acre
FAI-05,Fodder,155,acre
FAI-05,Maize,135,acre
FAI-06,Wheat,300,acre
FAI-06,Sugarcane,157,acre
FAI-06,Fodder,76,acre
FAI-06,Maize,61,acre
FAI-07,Wheat,346,acre
FAI-07,Sugarcane,76,acre
FAI-07,Fodder,119,acre
FAI-07,Maize,69,acre
FAI-08,Wheat,1139,kanal
FAI-08,Sugarcane,1594,kanal
FAI-08,Fodder,436,kanal
FAI-08,Maize,514,kanal
FAI-09,Wheat,317,acre
FAI-09,Sugarcane,41,acre
FAI-09,Fodder,77,acre
FAI-09,Maize,60,acre
FAI-10,Wheat,187,acre
FAI-10,Sugarcane,84,acre
FAI-10,Fodder,97,acre
FAI-10,Maize,128,acre
SHE-01,Wheat,259,acre
SHE-01,Rice,178,acre
SHE-01,Fodder,101,acre
SHE-02,Wheat,2119,kanal
SHE-02,Rice,1405,kanal
SHE-02,Fodder,616,kanal
SHE-02,Vegetables,591,kanal
SHE-03,Wheat,1536,kanal
SHE-03,Rice,1738,kanal
SHE-03,Fodder,500,kanal
SHE-04,Wheat,156,acre
SHE-04,Rice,220,acre
SHE-04,Fodder,57,acre
SHE-05,Wheat,153,acre
SHE-05,Rice,203,acre
SHE-05,Fodder,68,acre
SHE-06,Wheat,1552,kanal
SHE-06,Rice,3019,kanal
SHE-06,Fodder,893,kanal
SHE-07,Wheat,2156,kanal
SHE-07,Rice,1114,kanal
SHE-07,Fodder,323,kanal
SHE-08,Wheat,2773,kanal
SHE-08,Rice,2954,kanal
SHE-08,Fodder,896,kanal
SHE-09,Wheat,200,acre
SHE-09,Rice,221,acre
SHE-09,Fodder,49,acre
OKA-01,Wheat,351,acre
OKA-01,Maize,263,acre
OKA-01,Rice,93,acre
OKA-01,Vegetables,76,acre
OKA-01,Fodder,75,acre
OKA-02,Wheat,3275,kanal
OKA-02,Maize,1340,kanal
OKA-02,Rice,816,kanal
OKA-02,Vegetables,970,kanal
OKA-03,Wheat,1089,kanal
OKA-03,Maize,1396,kanal
OKA-03,Rice,1080,kanal
OKA-03,Vegetables,623,kanal
OKA-03,Fodder,283,kanal
OKA-04,Wheat,998,kanal
OKA-04,Maize,1448,kanal
OKA-04,Rice,523,kanal
OKA-04,Vegetables,800,kanal
OKA-04,Fodder,303,kanal
OKA-05,Wheat,1438,kanal
OKA-05,Maize,1048,kanal
OKA-05,Rice,487,kanal
OKA-05,Vegetables,723,kanal
OKA-05,Fodder,604,kanal
OKA-06,Wheat,170,acre
OKA-06,Maize,196,acre
OKA-06,Rice,83,acre
OKA-06,Vegetables,121,acre
OKA-06,Fodder,165,acre
OKA-07,Wheat,145,acre
OKA-07,Maize,165,acre
OKA-07,Rice,100,acre
OKA-07,Vegetables,84,acre
OKA-08,Wheat,2497,kanal
OKA-08,Maize,1683,kanal
OKA-08,Rice,561,kanal
OKA-08,Vegetables,427,kanal
OKA-08,Fodder,436,kanal
CHA-01,Wheat,739,bigha
CHA-01,Gram,114,bigha
CHA-01,Oilseeds,272,bigha
CHA-02,Wheat,805,bigha
CHA-02,Gram,310,bigha
CHA-02,Oilseeds,332,bigha
CHA-03,Wheat,521,bigha
CHA-03,Gram,281,bigha
CHA-03,Oilseeds,378,bigha
JHE-01,Wheat,4724,kanal
JHE-01,Fodder,1667,kanal
JHE-01,Maize,1464,kanal
JHE-02,Wheat,2453,kanal
JHE-02,Fodder,460,kanal
JHE-02,Maize,524,kanal
JHE-03,Wheat,2414,kanal
JHE-03,Fodder,405,kanal
JHE-03,Maize,800,kanal
SAN-01,Wheat,347,jarib
SAN-01,Cotton,506,jarib
SAN-01,Sugarcane,127,jarib
SAN-01,Oilseeds,166,jarib
SAN-01,Fodder,143,jarib
SAN-02,Wheat,305,acre
SAN-02,Cotton,375,acre
SAN-02,Sugarcane,100,acre
SAN-02,Oilseeds,91,acre
SAN-02,Fodder,61,acre
SAN-03,Wheat,485,jarib
SAN-03,Cotton,438,jarib
SAN-03,Sugarcane,213,jarib
SAN-03,Oilseeds,142,jarib
SAN-04,Wheat,438,jarib
SAN-04,Cotton,500,jarib
SAN-04,Sugarcane,166,jarib
SAN-05,Wheat,460,jarib
SAN-05,Cotton,1178,jarib
SAN-05,Oilseeds,227,jarib
SAN-05,Fodder,119,jarib
SAN-06,Wheat,413,jarib
SAN-06,Cotton,472,jarib
SAN-06,Sugarcane,190,jarib
SAN-06,Oilseeds,95,jarib
SAN-06,Fodder,109,jarib
SAN-07,Wheat,654,acre
SAN-07,Cotton,270,acre
SAN-07,Sugarcane,75,acre
SAN-08,Wheat,180,acre
SAN-08,Cotton,295,acre
SAN-08,Sugarcane,70,acre
SAN-08,Fodder,84,acre
SAN-09,Wheat,337,acre
SAN-09,Cotton,339,acre
SAN-09,Sugarcane,62,acre
SAN-09,Oilseeds,57,acre
SAN-09,Fodder,69,acre
BAD-01,Rice,240,acre
BAD-01,Sugarcane,78,acre
BAD-01,Oilseeds,37,acre
BAD-01,Wheat,64,acre
BAD-02,Rice,318,acre
BAD-02,Sugarcane,114,acre
BAD-02,Oilseeds,63,acre
BAD-02,Vegetables,155,acre
BAD-03,Rice,668,jarib
BAD-03,Sugarcane,551,jarib
BAD-03,Oilseeds,35,jarib
BAD-03,Wheat,247,jarib
BAD-04,Rice,402,jarib
BAD-04,Sugarcane,389,jarib
BAD-04,Oilseeds,163,jarib
BAD-04,Wheat,144,jarib
BAD-04,Vegetables,157,jarib
BAD-05,Rice,376,acre
BAD-05,Sugarcane,138,acre
BAD-05,Oilseeds,63,acre
BAD-05,Wheat,67,acre
BAD-06,Rice,517,jarib
BAD-06,Sugarcane,281,jarib
BAD-06,Oilseeds,218,jarib
BAD-06,Wheat,151,jarib
BAD-06,Vegetables,131,jarib
BAD-07,Rice,128,acre
BAD-07,Sugarcane,96,acre
BAD-07,Oilseeds,81,acre
BAD-07,Wheat,77,acre
BAD-08,Rice,412,jarib
BAD-08,Sugarcane,277,jarib
BAD-08,Oilseeds,89,jarib
BAD-08,Wheat,217,jarib
LAR-01,Rice,588,jarib
LAR-01,Wheat,219,jarib
LAR-01,Gram,185,jarib
LAR-02,Rice,1129,jarib
LAR-02,Wheat,366,jarib
LAR-02,Gram,248,jarib
LAR-03,Rice,509,jarib
LAR-03,Wheat,1067,jarib
LAR-03,Gram,155,jarib
LAR-04,Rice,518,jarib
LAR-04,Wheat,549,jarib
LAR-04,Gram,156,jarib
LAR-05,Rice,844,jarib
LAR-05,Wheat,444,jarib
LAR-05,Gram,119,jarib
LAR-06,Rice,684,jarib
LAR-06,Wheat,431,jarib
LAR-06,Gram,201,jarib
KAS-01,Rice,422,jarib
KAS-01,Wheat,434,jarib
KAS-02,Rice,586,jarib
KAS-02,Wheat,404,jarib
MAR-01,Wheat,2221,kanal
MAR-01,Maize,685,kanal
MAR-01,Sugarcane,727,kanal
MAR-02,Wheat,375,jarib
MAR-02,Maize,517,jarib
MAR-02,Sugarcane,273,jarib
MAR-02,Vegetables,142,jarib
MAR-03,Wheat,2023,kanal
MAR-03,Maize,1416,kanal
MAR-03,Sugarcane,1580,kanal
MAR-04,Wheat,428,jarib
MAR-04,Maize,243,jarib
MAR-04,Sugarcane,293,jarib
MAR-04,Vegetables,210,jarib
MAR-05,Wheat,614,jarib
MAR-05,Maize,402,jarib
MAR-05,Sugarcane,360,jarib
MAR-06,Wheat,2131,kanal
MAR-06,Maize,882,kanal
MAR-06,Sugarcane,840,kanal
MAR-06,Vegetables,495,kanal
MAR-07,Wheat,391,jarib
MAR-07,Maize,447,jarib
MAR-07,Sugarcane,470,jarib
MAR-07,Vegetables,88,jarib
SWA-01,Wheat,1059,kanal
SWA-01,Maize,1621,kanal
SWA-01,Vegetables,612,kanal
SWA-01,Rice,585,kanal
SWA-02,Wheat,28488,marla
SWA-02,Maize,23271,marla
SWA-02,Vegetables,7959,marla
SWA-03,Wheat,30123,marla
SWA-03,Maize,20018,marla
SWA-03,Vegetables,18452,marla
SWA-03,Rice,11032,marla
SWA-04,Wheat,34302,marla
SWA-04,Maize,25089,marla
SWA-04,Vegetables,11466,marla
SWA-04,Rice,9351,marla
SWA-05,Wheat,38170,marla
SWA-05,Maize,66811,marla
SWA-05,Vegetables,11382,marla
SWA-05,Rice,12606,marla
SWA-06,Wheat,1030,kanal
SWA-06,Maize,1879,kanal
SWA-06,Vegetables,1026,kanal
SWA-06,Rice,447,kanal
JAF-01,Rice,708,jarib
JAF-01,Wheat,415,jarib
JAF-01,Gram,138,jarib
JAF-02,Rice,820,jarib
JAF-02,Wheat,290,jarib
JAF-02,Gram,97,jarib
PIS-01,Wheat,343,acre
PIS-01,Vegetables,367,acre
