supplier,shipping,free_from,minimum_order,chilled_shipping
Aldwick Chemical,18.00,250.00,,35.00
BenchMart,12.50,150.00,,
Coldstream Bio,15.00,400.00,50.00,28.00
Delta Plastics,14.00,200.00,40.00,
Enzyme Direct,22.00,,,30.00
Fenn Scientific,16.00,300.00,,25.00
