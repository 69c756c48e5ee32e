canal,fed_by,capacity
Main Canal,,60
Highline Canal,Main Canal,22
Orchard Lateral,Highline Canal,6
Mesa Lateral,Highline Canal,12
Coyote Ditch,Mesa Lateral,3.5
Lowline Canal,Main Canal,35
Willow Lateral,Lowline Canal,14
Slough Ditch,Lowline Canal,10
Acequia Madre,,8
