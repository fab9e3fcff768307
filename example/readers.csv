name,languages,max_words,notes
Ana,Español,any,
Ana,English,25,still learning English
Ben,English,any,
Carmen,English; Español,40,
Nura,English,20,age seven
Parviz,فارسی; English,any,
