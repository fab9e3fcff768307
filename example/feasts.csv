date,name,host,themes,minutes,languages,readers
2027-03-21,Feast of Bahá,Ana,joy,2,English; Español,
2027-04-09,Feast of Jalál,The Okafor family,unity,2,English; Español,Ana; Ben; Nura
2027-04-28,Feast of Jamál,Parviz,service,2,English; Español,
2027-05-17,Feast of ‘Aẓamat,Carmen and Ben,,2,English; Español,
2027-06-05,Feast of Núr,Ana,light,2,English; Español; فارسی,
2027-06-24,Feast of Raḥmat,The Okafor family,joy,2,English; Español,
2027-07-13,Feast of Kalimát,Parviz,unity,2,English; Español,
2027-08-01,Feast of Kamál,Carmen and Ben,service,2,English; Español,
2027-08-20,Feast of Asmá’,Ana,,2,English; Español,
2027-09-08,Feast of ‘Izzat,The Okafor family,light,2,English; Español,
2027-09-27,Feast of Mashíyyat,Parviz,joy,2,English; Español,
2027-10-16,Feast of ‘Ilm,Carmen and Ben,unity,2,English; Español,
2027-11-04,Feast of Qudrat,Ana,service,2,English; Español,
2027-11-23,Feast of Qawl,The Okafor family,,2,English; Español,
2027-12-12,Feast of Masá’il,Parviz,light,2,English; Español,
2027-12-31,Feast of Sharaf,Carmen and Ben,joy,2,English; Español,
2028-01-19,Feast of Sulṭán,Ana,unity,2,English; Español,
2028-02-07,Feast of Mulk,The Okafor family,service,2,English; Español,
2028-03-01,Feast of ‘Alá’,Parviz,,2,English; Español,
