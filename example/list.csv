item,amount,needed_by,product,no_substitute,specs
ethanol,5 L,2027-01-15,,,absolute
agarose,100 g,2027-01-15,,,
tris base,500 g,,,,
nitrile gloves,300,,,,
filter tips,1920,2027-01-15,,,sterile
fetal bovine serum,500 mL,2027-01-20,Meadow Gold,yes,
Taq polymerase,500 U,2027-01-15,ColdTaq,no,
proteinase K,100 mg,2027-01-12,,,
