id,name,email,city,postcode,balance,phone
1,Ann Berg,Ann.Berg@example.com,Oslo,0150,120.50,555-0101
2,Émile Roux,emile@example.com,Orléans,45000,0.00,555-0102
3,Cy Young,cy@example.com,Boston,02108,19.995,555-0103
4,Zoë Kraus,zoe@example.com,Köln,50667,-4.20,555-0104
5,Eve Adams,eve@example.com,Austin,73301,1500.00,555-0105
7,"Gray, Sam",sam@example.com,Denver,80202,88.00,555-0107
9,Ida Lund,ida@example.com,Bergen,5003,12.00,555-0109
10,José Peña,jose@example.com,Málaga,29001,310.75,555-0110
11,Kim Park,kim@example.com,Seattle,98101,64.10,555-0111
