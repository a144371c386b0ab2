from,water-still,water-sparkling,water-lemon,water-lime,water-cucumber,soda-cola,soda-diet-cola,soda-lemonade,soda-ginger,soda-root-beer,tea-green,tea-black,tea-peach,tea-mint,tea-lemon,juice-apple,juice-orange,juice-grape,juice-cranberry,juice-tomato,oat-plain,oat-barista,oat-vanilla,oat-coffee,oat-cocoa,milk-skim,milk-whole,milk-vanilla,milk-strawberry,milk-chocolate
water-still,,10,10,10,10,45,45,45,45,45,45,45,45,45,45,45,45,45,45,45,45,45,45,45,45,45,45,45,45,45
water-sparkling,25,,10,10,10,45,45,45,45,45,45,45,45,45,45,45,45,45,45,45,45,45,45,45,45,45,45,45,45,45
water-lemon,25,25,,10,10,45,45,45,45,45,45,45,45,45,45,45,45,45,45,45,45,45,45,45,45,45,45,45,45,45
water-lime,25,25,25,,10,45,45,45,45,45,45,45,45,45,45,45,45,45,45,45,45,45,45,45,45,45,45,45,45,45
water-cucumber,25,25,25,25,,45,45,45,45,45,45,45,45,45,45,45,45,45,45,45,45,45,45,45,45,45,45,45,45,45
soda-cola,60,60,60,60,60,,10,10,10,10,45,45,45,45,45,45,45,45,45,45,45,45,45,45,45,45,45,45,45,45
soda-diet-cola,60,60,60,60,60,25,,10,10,10,45,45,45,45,45,45,45,45,45,45,45,45,45,45,45,45,45,45,45,45
soda-lemonade,60,60,60,60,60,25,25,,10,10,45,45,45,45,45,45,45,45,45,45,45,45,45,45,45,45,45,45,45,45
soda-ginger,60,60,60,60,60,25,25,25,,10,45,45,45,45,45,45,45,45,45,45,45,45,45,45,45,45,45,45,45,45
soda-root-beer,60,60,60,60,60,25,25,25,25,,45,45,45,45,45,45,45,45,45,45,45,45,45,45,45,45,45,45,45,45
tea-green,75,75,75,75,75,75,75,75,75,75,,10,10,10,10,45,45,45,45,45,45,45,45,45,45,45,45,45,45,45
tea-black,75,75,75,75,75,75,75,75,75,75,25,,10,10,10,45,45,45,45,45,45,45,45,45,45,45,45,45,45,45
tea-peach,75,75,75,75,75,75,75,75,75,75,25,25,,10,10,45,45,45,45,45,45,45,45,45,45,45,45,45,45,45
tea-mint,75,75,75,75,75,75,75,75,75,75,25,25,25,,10,45,45,45,45,45,45,45,45,45,45,45,45,45,45,45
tea-lemon,75,75,75,75,75,75,75,75,75,75,25,25,25,25,,45,45,45,45,45,45,45,45,45,45,45,45,45,45,45
juice-apple,90,90,90,90,90,90,90,90,90,90,90,90,90,90,90,,10,10,10,10,45,45,45,45,45,45,45,45,45,45
juice-orange,90,90,90,90,90,90,90,90,90,90,90,90,90,90,90,25,,10,10,10,45,45,45,45,45,45,45,45,45,45
juice-grape,90,90,90,90,90,90,90,90,90,90,90,90,90,90,90,25,25,,10,10,45,45,45,45,45,45,45,45,45,45
juice-cranberry,90,90,90,90,90,90,90,90,90,90,90,90,90,90,90,25,25,25,,10,45,45,45,45,45,45,45,45,45,45
juice-tomato,90,90,90,90,90,90,90,90,90,90,90,90,90,90,90,25,25,25,25,,45,45,45,45,45,45,45,45,45,45
oat-plain,150,150,150,150,150,150,150,150,150,150,150,150,150,150,150,150,150,150,150,150,,10,10,10,10,45,45,45,45,45
oat-barista,150,150,150,150,150,150,150,150,150,150,150,150,150,150,150,150,150,150,150,150,25,,10,10,10,45,45,45,45,45
oat-vanilla,150,150,150,150,150,150,150,150,150,150,150,150,150,150,150,150,150,150,150,150,25,25,,10,10,45,45,45,45,45
oat-coffee,150,150,150,150,150,150,150,150,150,150,150,150,150,150,150,150,150,150,150,150,25,25,25,,10,45,45,45,45,45
oat-cocoa,150,150,150,150,150,150,150,150,150,150,150,150,150,150,150,150,150,150,150,150,25,25,25,25,,45,45,45,45,45
milk-skim,240,240,240,240,240,240,240,240,240,240,240,240,240,240,240,240,240,240,240,240,240,240,240,240,240,,10,10,10,10
milk-whole,240,240,240,240,240,240,240,240,240,240,240,240,240,240,240,240,240,240,240,240,240,240,240,240,240,25,,10,10,10
milk-vanilla,240,240,240,240,240,240,240,240,240,240,240,240,240,240,240,240,240,240,240,240,240,240,240,240,240,25,25,,10,10
milk-strawberry,240,240,240,240,240,240,240,240,240,240,240,240,240,240,240,240,240,240,240,240,240,240,240,240,240,25,25,25,,10
milk-chocolate,240,240,240,240,240,240,240,240,240,240,240,240,240,240,240,240,240,240,240,240,240,240,240,240,240,25,25,25,25,
