supplier,sku,item,product,specs,pack,price,lead_days,chilled
Aldwick Chemical,AC-1101,ethanol,,absolute,1 L,31.00,3,no
Aldwick Chemical,AC-1104,ethanol,,absolute,4 L,88.00,3,no
Aldwick Chemical,AC-2210,agarose,,,500 g,305.00,3,no
Aldwick Chemical,AC-3050,tris base,,,1 kg,64.00,3,no
BenchMart,BM-77,nitrile gloves,,,100 each,8.90,2,no
BenchMart,BM-81,filter tips,,sterile,10 x 96,61.00,2,no
BenchMart,BM-90,ethanol,,denatured,1 gal,29.00,2,no
Coldstream Bio,CB-500,fetal bovine serum,Meadow Gold,sterile,500 mL,289.00,4,yes
Coldstream Bio,CB-510,fetal bovine serum,Meadow Basic,sterile,500 mL,170.00,4,yes
Coldstream Bio,CB-720,Taq polymerase,ColdTaq,,500 U,79.00,4,yes
Delta Plastics,DP-10,filter tips,,sterile,10 x 96,54.00,5,no
Delta Plastics,DP-22,nitrile gloves,,,100 each,9.60,5,no
Enzyme Direct,ED-1,Taq polymerase,SwiftTaq,,1 kU,118.00,2,yes
Enzyme Direct,ED-9,proteinase K,,,100 mg,58.00,12,yes
Fenn Scientific,F-1008,ethanol,,absolute,2.5 L,62.00,4,no
Fenn Scientific,F-2041,agarose,,,100 g,84.00,4,no
Fenn Scientific,F-2300,tris base,,,500 g,31.50,4,no
Fenn Scientific,F-5512,fetal bovine serum,Meadow Gold,sterile,500 mL,301.00,4,yes
Fenn Scientific,F-6100,Taq polymerase,SwiftTaq,,250 U,46.00,4,yes
