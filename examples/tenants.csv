date,tenant,event,unit,to_unit,rent,anchor
2024-01-31,Ann Lee,move-in,A1,,100.00,
2024-02-10,Ann Lee,transfer,A1,B2,150.00,
2024-04-12,Ann Lee,move-out,B2,,,
2024-03-20,Bo Diaz,move-in,C3,,79.99,1
2024-04-16,Bo Diaz,transfer,C3,C4,79.99,
