farm,canal,entitlement,priority_date
Peña Family Farm,Acequia Madre,3,1868-04-15
Trujillo Chile,Acequia Madre,2.5,1868-04-15
Baca Pasture,Acequia Madre,4,1931-06-02
Whitlock Ranch,Main Canal,8,1882-05-01
Whitlock Ranch,Main Canal,4,1954-03-19
Hale Orchards,Orchard Lateral,4.5,1887-03-22
Ito Peach Farm,Orchard Lateral,3,1896-07-09
Stonecrop Vineyard,Orchard Lateral,2,1921-04-30
O'Leary Hay,Mesa Lateral,5,1902-05-31
Red Mesa Beans,Mesa Lateral,3.25,1938-08-12
Yazzie Sheep Camp,Coyote Ditch,1.5,1891-10-06
Last Chance Melons,Coyote Ditch,2.75,1967-02-27
Lindqvist Dairy,Lowline Canal,7,1899-04-11
Okafor Seed Farm,Willow Lateral,6,1910-06-17
Three Sisters Farm,Willow Lateral,3,1910-06-17
Willow Bend Nursery,Willow Lateral,1.8,1948-09-03
Dunmore Alfalfa,Slough Ditch,6.5,1915-05-20
Cattail Acres,Slough Ditch,2.2,1979-11-14
