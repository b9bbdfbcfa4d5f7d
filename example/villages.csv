village,district,province,weight
BAH-01,Bahawalpur,Punjab,175.1
BAH-02,Bahawalpur,Punjab,169.6
BAH-03,Bahawalpur,Punjab,147.7
BAH-04,Bahawalpur,Punjab,149.3
BAH-05,Bahawalpur,Punjab,166.5
BAH-06,Bahawalpur,Punjab,176.5
BAH-07,Bahawalpur,Punjab,188.7
BAH-08,Bahawalpur,Punjab,153.0
BAH-09,Bahawalpur,Punjab,162.3
BAH-10,Bahawalpur,Punjab,187.1
FAI-01,Faisalabad,Punjab,184.6
FAI-02,Faisalabad,Punjab,182.6
FAI-03,Faisalabad,Punjab,195.1
FAI-04,Faisalabad,Punjab,182.7
FAI-05,Faisalabad,Punjab,189.2
FAI-06,Faisalabad,Punjab,200.5
FAI-07,Faisalabad,Punjab,204.9
FAI-08,Faisalabad,Punjab,188.8
FAI-09,Faisalabad,Punjab,182.4
FAI-10,Faisalabad,Punjab,177.7
SHE-01,Sheikhupura,Punjab,153.4
SHE-02,Sheikhupura,Punjab,126.7
SHE-03,Sheikhupura,Punjab,125.4
SHE-04,Sheikhupura,Punjab,124.7
SHE-05,Sheikhupura,Punjab,132.5
SHE-06,Sheikhupura,Punjab,146.2
SHE-07,Sheikhupura,Punjab,130.7
SHE-08,Sheikhupura,Punjab,126.7
SHE-09,Sheikhupura,Punjab,119.2
OKA-01,Okara,Punjab,152.3
OKA-02,Okara,Punjab,152.1
OKA-03,Okara,Punjab,154.5
OKA-04,Okara,Punjab,142.5
OKA-05,Okara,Punjab,149.0
OKA-06,Okara,Punjab,155.6
OKA-07,Okara,Punjab,151.7
OKA-08,Okara,Punjab,151.8
CHA-01,Chakwal,Punjab,157.5
CHA-02,Chakwal,Punjab,197.6
CHA-03,Chakwal,Punjab,187.1
JHE-01,Jhelum,Punjab,90.8
JHE-02,Jhelum,Punjab,85.1
JHE-03,Jhelum,Punjab,95.8
SAN-01,Sanghar,Sindh,140.3
SAN-02,Sanghar,Sindh,160.8
SAN-03,Sanghar,Sindh,152.4
SAN-04,Sanghar,Sindh,142.8
SAN-05,Sanghar,Sindh,129.0
SAN-06,Sanghar,Sindh,142.5
SAN-07,Sanghar,Sindh,147.8
SAN-08,Sanghar,Sindh,156.0
SAN-09,Sanghar,Sindh,156.2
BAD-01,Badin,Sindh,129.3
BAD-02,Badin,Sindh,110.9
BAD-03,Badin,Sindh,111.7
BAD-04,Badin,Sindh,129.0
BAD-05,Badin,Sindh,111.4
BAD-06,Badin,Sindh,113.4
BAD-07,Badin,Sindh,128.1
BAD-08,Badin,Sindh,122.6
LAR-01,Larkana,Sindh,74.8
LAR-02,Larkana,Sindh,89.8
LAR-03,Larkana,Sindh,93.7
LAR-04,Larkana,Sindh,86.6
LAR-05,Larkana,Sindh,74.5
LAR-06,Larkana,Sindh,87.3
KAS-01,Kashmore,Sindh,94.5
KAS-02,Kashmore,Sindh,92.2
MAR-01,Mardan,Khyber Pakhtunkhwa,75.9
MAR-02,Mardan,Khyber Pakhtunkhwa,70.4
MAR-03,Mardan,Khyber Pakhtunkhwa,64.6
MAR-04,Mardan,Khyber Pakhtunkhwa,70.0
MAR-05,Mardan,Khyber Pakhtunkhwa,69.0
MAR-06,Mardan,Khyber Pakhtunkhwa,69.6
MAR-07,Mardan,Khyber Pakhtunkhwa,59.1
SWA-01,Swat,Khyber Pakhtunkhwa,69.0
SWA-02,Swat,Khyber Pakhtunkhwa,60.3
SWA-03,Swat,Khyber Pakhtunkhwa,54.5
SWA-04,Swat,Khyber Pakhtunkhwa,61.7
SWA-05,Swat,Khyber Pakhtunkhwa,63.7
SWA-06,Swat,Khyber Pakhtunkhwa,56.8
JAF-01,Jaffarabad,Balochistan,160.7
JAF-02,Jaffarabad,Balochistan,152.5
PIS-01,Pishin,Balochistan,109.9
