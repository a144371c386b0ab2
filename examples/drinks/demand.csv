product,W02,W03,W04,W05,W06,W07,W08,W09,W10,W11,W12,W13,W14
water-still,580,720,390,610,460,440,410,1310,760,510,580,820,420
water-sparkling,950,1030,1290,1240,1270,810,920,1490,2190,1350,710,730,780
water-lemon,680,860,930,700,520,810,780,1560,2010,1000,880,950,990
water-lime,180,360,340,360,340,250,250,320,520,180,180,210,200
water-cucumber,270,200,180,220,210,270,190,670,560,220,240,270,270
soda-cola,340,620,670,470,470,320,330,710,660,610,350,300,650
soda-diet-cola,460,330,470,280,460,630,590,890,620,410,330,550,470
soda-lemonade,1160,820,740,1180,1310,1210,1180,2020,1920,740,960,840,590
soda-ginger,930,1230,1200,1720,2030,1430,2010,3520,3450,1330,1160,1160,1130
soda-root-beer,380,550,660,640,490,560,620,570,960,660,610,600,490
tea-green,170,290,200,290,320,210,210,540,470,170,160,170,310
tea-black,400,230,410,450,360,290,340,390,340,450,360,330,440
tea-peach,1000,1370,1340,810,850,880,840,1920,1450,990,750,1410,940
tea-mint,830,920,1140,810,1150,860,880,1490,900,820,640,520,1070
tea-lemon,310,410,490,440,360,420,440,870,490,440,330,340,510
juice-apple,1190,1240,1430,1580,1130,1290,1190,2040,2330,1140,1220,1170,1600
juice-orange,550,620,640,380,500,640,600,570,560,450,310,380,310
juice-grape,850,920,990,540,880,850,540,1660,1750,580,1020,690,740
juice-cranberry,3660,3330,1920,2480,2660,2290,1990,3820,5260,1620,2740,2500,1620
juice-tomato,340,430,400,260,550,480,540,460,540,250,480,320,280
oat-plain,970,1380,1300,840,740,1380,1090,2040,1180,670,1190,970,680
oat-barista,1620,1320,1480,800,1540,780,1540,1960,1770,1250,1600,970,840
oat-vanilla,550,430,370,390,350,410,460,780,1110,450,540,400,470
oat-coffee,220,290,220,420,370,270,350,820,420,450,340,360,450
oat-cocoa,1560,1720,1970,2370,1490,2160,1990,3220,2680,1500,1100,1200,1120
milk-skim,1870,1260,1140,1050,1990,2030,1780,2200,2110,1310,1520,1140,1500
milk-whole,1170,1980,2000,1500,1150,1990,1230,2180,1480,1310,1420,1450,1100
milk-vanilla,970,590,790,650,890,610,600,1390,1300,1040,990,1160,1090
milk-strawberry,870,960,670,640,1030,530,870,1400,800,940,970,820,880
milk-chocolate,1740,990,1420,1400,1770,1730,1760,2530,3110,1600,1610,1090,870
