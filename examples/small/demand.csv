product,W1,W2,W3
lemonade,1200,400,500
cola,2000,1500,3500
smoothie,400,600,4200
