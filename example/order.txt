Order from Delta Plastics
  Packs  SKU    Item            Pack       Each  Amount  Arrives     Notes
      3  DP-22  nitrile gloves  100 each   9.60   28.80  2027-01-12
      2  DP-10  filter tips     10 x 96   54.00  108.00  2027-01-12
                Shipping                          14.00
                Total                            150.80

Order from Fenn Scientific
  Packs  SKU     Item                              Pack      Each  Amount  Arrives     Notes
      2  F-1008  ethanol                           2.5 L    62.00  124.00  2027-01-11
      1  F-2041  agarose                           100 g    84.00   84.00  2027-01-11
      1  F-2300  tris base                         500 g    31.50   31.50  2027-01-11
      1  F-5512  fetal bovine serum (Meadow Gold)  500 mL  301.00  301.00  2027-01-11  chilled
      2  F-6100  Taq polymerase (SwiftTaq)         250 U    46.00   92.00  2027-01-11  chilled; in place of ColdTaq
                 Shipping                                            0.00
                 Chilled shipping                                   25.00
                 Total                                             657.50

Unavailable
  proteinase K  100 mg  can't arrive by 2027-01-12

Comparison with the old rule (lowest unit price)
                        Old     New
  Suppliers               6       2
  Goods             1054.20  769.30
  Shipping            79.50   14.00
  Chilled shipping    58.00   25.00
  Total             1191.70  808.30
  Saving: 383.40
