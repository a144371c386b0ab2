product,units_per_hour,batch_size,shelf_life_weeks,holding_cost,opening_stock
lemonade,600,500,12,0.02,800
cola,600,1000,12,0.02,0
smoothie,300,200,2,0.10,0
