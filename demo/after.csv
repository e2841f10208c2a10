id,name,email,phone,city,postcode,balance
1,Ann Berg,ann.berg@example.com,5550101,Oslo,150,120.5
2,Ã‰mile Roux,emile@example.com,5550102,OrlÃ©ans,45000,0
3,Cy Young,cy@example.com,5550103,Boston,2108,20
4,ZoÃ« Kraus,zoe@example.com,5550104,KÃ¶ln,50667,-4.2
5,Eve Adams,eve@example.com,5550105,Austin,73301,1500
9,Ida Lund,ida@example.com,5550109,Bergen,5003,12
9,Ida Lund,ida@example.com,5550109,Bergen,5003,12
10,JosÃ© PeÃ±a,jose@example.com,5550110,MÃ¡laga,29001,310.75
11,Kim Park,kim@example.com,5550111,Seattle,98101,64.1
