from,lemonade,cola,smoothie
lemonade,,15,30
cola,90,,60
smoothie,180,150,
