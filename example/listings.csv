id,location,area,sides,price,unit_price
a1,"Danapur, Patna",2 bigha 3 katha,,,
a2,Bihar,2 kattha,50 x 76 ft,,
a3,Aurangabad,1 Bigha,,Rs 30 lakh,1 lakh per guntha
a4,Bihar,२ कट्ठा,,,
a5,Patna,2 katha,50 x 76 ft,,
a6,Kolkata,3½ cottah,,"₹50,40,000","2,000/sq ft"
a7,Patna,10 marla,,,
