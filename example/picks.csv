date,passage,language,reader
2027-03-21,first-rain,,Nura
2027-04-09,orchard,,
2027-06-05,lamp,فارسی,Parviz
2027-06-24,empty-chair,,
