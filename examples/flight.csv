owner,weight
Ana,18
Ben,12
Chloe,23
Dev,12
Emeka,7.5
Fatima,18
Gus,30
Hana,5
Ivan,12
Jo,9
