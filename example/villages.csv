village,district,province,weight,zone
BAH-01,Bahawalpur,Punjab,175.1,Cotton-wheat
BAH-02,Bahawalpur,Punjab,169.6,Cotton-wheat
BAH-03,Bahawalpur,Punjab,147.7,Cotton-wheat
BAH-04,Bahawalpur,Punjab,149.3,Cotton-wheat
BAH-05,Bahawalpur,Punjab,166.5,Cotton-wheat
BAH-06,Bahawalpur,Punjab,176.5,Cotton-wheat
BAH-07,Bahawalpur,Punjab,188.7,Cotton-wheat
BAH-08,Bahawalpur,Punjab,153.0,Cotton-wheat
BAH-09,Bahawalpur,Punjab,162.3,Cotton-wheat
BAH-10,Bahawalpur,Punjab,187.1,Cotton-wheat
FAI-01,Faisalabad,Punjab,184.6,Mixed
FAI-02,Faisalabad,Punjab,182.6,Mixed
FAI-03,Faisalabad,Punjab,195.1,Mixed
FAI-04,Faisalabad,Punjab,182.7,Mixed
FAI-05,Faisalabad,Punjab,189.2,Mixed
FAI-06,Faisalabad,Punjab,200.5,Mixed
FAI-07,Faisalabad,Punjab,204.9,Mixed
FAI-08,Faisalabad,Punjab,188.8,Mixed
FAI-09,Faisalabad,Punjab,182.4,Mixed
FAI-10,Faisalabad,Punjab,177.7,Mixed
SHE-01,Sheikhupura,Punjab,153.4,Rice-wheat
SHE-02,Sheikhupura,Punjab,126.7,Rice-wheat
SHE-03,Sheikhupura,Punjab,125.4,Rice-wheat
SHE-04,Sheikhupura,Punjab,124.7,Rice-wheat
SHE-05,Sheikhupura,Punjab,132.5,Rice-wheat
SHE-06,Sheikhupura,Punjab,146.2,Rice-wheat
SHE-07,Sheikhupura,Punjab,130.7,Rice-wheat
SHE-08,Sheikhupura,Punjab,126.7,Rice-wheat
SHE-09,Sheikhupura,Punjab,119.2,Rice-wheat
OKA-01,Okara,Punjab,152.3,Mixed
OKA-02,Okara,Punjab,152.1,Mixed
OKA-03,Okara,Punjab,154.5,Mixed
OKA-04,Okara,Punjab,142.5,Mixed
OKA-05,Okara,Punjab,149.0,Mixed
OKA-06,Okara,Punjab,155.6,Mixed
OKA-07,Okara,Punjab,151.7,Mixed
OKA-08,Okara,Punjab,151.8,Mixed
CHA-01,Chakwal,Punjab,157.5,Rainfed
CHA-02,Chakwal,Punjab,197.6,Rainfed
CHA-03,Chakwal,Punjab,187.1,Rainfed
JHE-01,Jhelum,Punjab,90.8,Rainfed
JHE-02,Jhelum,Punjab,85.1,Rainfed
JHE-03,Jhelum,Punjab,95.8,Rainfed
SAN-01,Sanghar,Sindh,140.3,Cotton-wheat
SAN-02,Sanghar,Sindh,160.8,Cotton-wheat
SAN-03,Sanghar,Sindh,152.4,Cotton-wheat
SAN-04,Sanghar,Sindh,142.8,Cotton-wheat
SAN-05,Sanghar,Sindh,129.0,Cotton-wheat
SAN-06,Sanghar,Sindh,142.5,Cotton-wheat
SAN-07,Sanghar,Sindh,147.8,Cotton-wheat
SAN-08,Sanghar,Sindh,156.0,Cotton-wheat
SAN-09,Sanghar,Sindh,156.2,Cotton-wheat
BAD-01,Badin,Sindh,129.3,Rice-wheat
BAD-02,Badin,Sindh,110.9,Rice-wheat
BAD-03,Badin,Sindh,111.7,Rice-wheat
BAD-04,Badin,Sindh,129.0,Rice-wheat
BAD-05,Badin,Sindh,111.4,Rice-wheat
BAD-06,Badin,Sindh,113.4,Rice-wheat
BAD-07,Badin,Sindh,128.1,Rice-wheat
BAD-08,Badin,Sindh,122.6,Rice-wheat
LAR-01,Larkana,Sindh,74.8,Rice-wheat
LAR-02,Larkana,Sindh,89.8,Rice-wheat
LAR-03,Larkana,Sindh,93.7,Rice-wheat
LAR-04,Larkana,Sindh,86.6,Rice-wheat
LAR-05,Larkana,Sindh,74.5,Rice-wheat
LAR-06,Larkana,Sindh,87.3,Rice-wheat
KAS-01,Kashmore,Sindh,94.5,Rice-wheat
KAS-02,Kashmore,Sindh,92.2,Rice-wheat
MAR-01,Mardan,Khyber Pakhtunkhwa,75.9,Mixed
MAR-02,Mardan,Khyber Pakhtunkhwa,70.4,Mixed
MAR-03,Mardan,Khyber Pakhtunkhwa,64.6,Mixed
MAR-04,Mardan,Khyber Pakhtunkhwa,70.0,Mixed
MAR-05,Mardan,Khyber Pakhtunkhwa,69.0,Mixed
MAR-06,Mardan,Khyber Pakhtunkhwa,69.6,Mixed
MAR-07,Mardan,Khyber Pakhtunkhwa,59.1,Mixed
SWA-01,Swat,Khyber Pakhtunkhwa,69.0,Rainfed
SWA-02,Swat,Khyber Pakhtunkhwa,60.3,Rainfed
SWA-03,Swat,Khyber Pakhtunkhwa,54.5,Rainfed
SWA-04,Swat,Khyber Pakhtunkhwa,61.7,Rainfed
SWA-05,Swat,Khyber Pakhtunkhwa,63.7,Rainfed
SWA-06,Swat,Khyber Pakhtunkhwa,56.8,Rainfed
JAF-01,Jaffarabad,Balochistan,160.7,Rice-wheat
JAF-02,Jaffarabad,Balochistan,152.5,Rice-wheat
PIS-01,Pishin,Balochistan,109.9,Upland
