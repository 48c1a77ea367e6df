Order from Aldwick Chemical
  Packs  SKU      Item      Pack   Each  Amount  Arrives     Notes
      1  AC-1101  ethanol   1 L   31.00   31.00  2027-01-10
      1  AC-1104  ethanol   4 L   88.00   88.00  2027-01-10
                  Shipping                18.00
                  Total                  137.00

Order from BenchMart
  Packs  SKU    Item            Pack      Each  Amount  Arrives     Notes
      3  BM-77  nitrile gloves  100 each  8.90   26.70  2027-01-09
                Shipping                         12.50
                Total                            39.20

Order from Coldstream Bio
  Packs  SKU     Item                              Pack      Each  Amount  Arrives     Notes
      1  CB-500  fetal bovine serum (Meadow Gold)  500 mL  289.00  289.00  2027-01-11  chilled
      1  CB-720  Taq polymerase (ColdTaq)          500 U    79.00   79.00  2027-01-11  chilled
                 Shipping                                           15.00
                 Chilled shipping                                   28.00
                 Total                                             411.00

Order from Delta Plastics
  Packs  SKU    Item         Pack      Each  Amount  Arrives     Notes
      2  DP-10  filter tips  10 x 96  54.00  108.00  2027-01-12
                Shipping                      14.00
                Total                        122.00

Order from Fenn Scientific
  Packs  SKU     Item       Pack    Each  Amount  Arrives     Notes
      1  F-2041  agarose    100 g  84.00   84.00  2027-01-11
      1  F-2300  tris base  500 g  31.50   31.50  2027-01-11
                 Shipping                  16.00
                 Total                    131.50

Unavailable
  proteinase K  100 mg  can't arrive by 2027-01-12

Comparison with the old rule (lowest unit price)
                        Old     New
  Suppliers               6       5
  Goods             1054.20  737.20
  Shipping            79.50   75.50
  Chilled shipping    58.00   28.00
  Total             1191.70  840.70
  Saving: 351.00
