date,passage,language,reader
2027-03-02,choir,,
2027-03-02,stillness,,
