product,units_per_hour,batch_size,shelf_life_weeks,holding_cost,opening_stock
water-still,1500,250,26,0.02,440
water-sparkling,1500,250,26,0.02,1030
water-lemon,1500,250,26,0.02,570
water-lime,1500,250,26,0.02,480
water-cucumber,1500,250,26,0.02,410
soda-cola,1200,250,26,0.03,690
soda-diet-cola,1200,250,26,0.03,650
soda-lemonade,1200,250,26,0.03,1440
soda-ginger,1200,500,26,0.03,1840
soda-root-beer,1200,250,26,0.03,250
tea-green,1200,250,12,0.03,390
tea-black,1200,250,12,0.03,530
tea-peach,1200,500,12,0.03,1330
tea-mint,1200,250,12,0.03,1120
tea-lemon,1200,250,12,0.03,620
juice-apple,900,500,8,0.04,710
juice-orange,900,250,8,0.04,760
juice-grape,900,250,8,0.04,660
juice-cranberry,900,500,8,0.04,1610
juice-tomato,900,250,8,0.04,350
oat-plain,900,500,6,0.04,1650
oat-barista,900,500,6,0.04,970
oat-vanilla,900,250,6,0.04,870
oat-coffee,900,250,6,0.04,700
oat-cocoa,900,500,6,0.04,2120
milk-skim,600,500,3,0.06,1680
milk-whole,600,500,3,0.06,1760
milk-vanilla,600,250,3,0.06,1480
milk-strawberry,600,250,3,0.06,1220
milk-chocolate,600,500,3,0.06,1990
