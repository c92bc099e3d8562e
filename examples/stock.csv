length,price,on_hand
3000,21.5,
2200,16,
1400,0,12
950,0,30
