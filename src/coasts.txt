# Rough outlines, drawn by hand for ornament. Each point is longitude,latitude.
# An inland sea is a hole in the land around it.

Eurasia: -6,36 -9,37 -9,43 -2,43 -1,46 -5,48 1,50 5,53 9,54 8,57 11,57 11,54 20,55 22,57 24,59 30,60
22,60 21,63 25,65 22,66 17,62 19,60 16,56 13,56 11,59 7,58 5,62 13,66 18,70 28,71 41,67 35,66 37,64
44,67 54,69 67,69 70,73 74,69 81,73 88,75 104,78 113,76 112,74 128,73 131,71 141,73 160,70 176,70
190,66 187,64 180,65 178,62 170,60 164,60 162,55 157,51 156,57 163,62 154,59 143,59 136,55 141,53
140,48 135,43 131,43 128,39 129,35 126,35 125,39 121,40 118,39 122,37 119,35 122,31 120,26 114,22
108,21 106,19 109,14 109,11 105,9 103,11 100,13 99,10 103,5 104,1 101,3 98,8 98,16 94,16 92,22 87,21
80,15 80,10 77,8 73,17 73,21 70,21 66,25 57,26 51,28 48,30 51,25 56,26 60,22 55,17 44,13 42,17
35,28 33,30 35,33 36,37 28,37 26,40 23,40 23,37 19,42 13,46 12,44 18,40 16,38 15,40 9,44 3,43 0,39

Black Sea: 28,42 31,46 35,45 39,47 38,45 42,42 35,42 31,41

Caspian Sea: 47,45 52,47 51,44 54,40 54,37 49,38 50,40

Africa: -6,35 2,37 10,37 10,34 19,30 21,33 32,31 35,24 39,16 43,12 45,10 51,12 48,4 40,-3 39,-7
41,-14 35,-20 35,-24 33,-26 31,-30 27,-34 19,-35 15,-27 12,-18 14,-11 12,-5 9,-1 10,3 6,4 4,6 -2,5
-8,4 -13,8 -17,14 -16,18 -17,21 -13,27 -10,30 -9,33

Madagascar: 49,-12 50,-16 47,-25 44,-25 43,-22 44,-16

Americas: -168,66 -162,70 -156,71 -140,69 -128,70 -114,68 -98,68 -94,72 -88,68 -82,69 -82,66 -88,64
-95,60 -92,57 -82,55 -80,51 -77,56 -78,62 -70,61 -68,58 -64,60 -56,53 -60,50 -67,49 -64,46 -60,46
-66,44 -70,43 -74,40 -76,35 -81,31 -80,25 -83,29 -89,30 -94,29 -97,27 -97,21 -94,18 -91,19 -90,21
-87,21 -88,16 -83,15 -83,10 -79,9 -77,8 -72,12 -63,10 -57,6 -52,5 -50,0 -44,-2 -39,-3 -35,-6 -35,-9
-39,-13 -39,-18 -42,-23 -48,-25 -49,-29 -54,-35 -58,-34 -57,-38 -62,-39 -65,-42 -67,-46 -66,-48
-69,-51 -66,-55 -72,-54 -75,-49 -73,-42 -73,-37 -71,-30 -70,-19 -76,-14 -81,-5 -80,0 -77,4 -78,8
-81,7 -86,10 -88,13 -94,16 -97,16 -105,19 -106,23 -113,31 -115,31 -110,23 -115,28 -117,33 -121,35
-124,40 -124,48 -130,54 -137,59 -147,61 -154,58 -164,55 -158,59 -165,61 -161,64

Greenland: -44,60 -50,63 -54,68 -56,74 -72,78 -60,82 -32,83 -16,81 -20,75 -23,70 -40,65
Baffin Island: -66,62 -62,67 -70,70 -80,74 -89,73 -87,70 -76,69 -73,67 -78,65
Victoria Island: -102,69 -106,73 -122,74 -125,72 -116,69
Ellesmere Island: -80,76 -75,79 -63,82 -80,83 -98,80 -94,75
Cuba: -85,22 -81,23 -74,20 -78,20 -81,22
Hispaniola: -74,18 -73,20 -68,19 -71,18
Iceland: -23,64 -23,66 -15,66 -14,65 -19,63
Britain: -5,50 1,51 2,53 -2,56 -3,59 -6,58 -5,55 -3,54 -5,52
Ireland: -10,52 -6,52 -6,55 -10,54
Svalbard: 16,77 11,80 26,80
Novaya Zemlya: 52,71 56,75 68,77 59,74 57,71
Sri Lanka: 80,10 82,7 80,6
Japan: 130,33 131,31 133,33 140,35 142,40 141,42 145,43 142,45 140,42 139,38 136,36 133,36
Taiwan: 120,23 122,25 121,22
Luzon: 120,15 121,19 122,18 122,15 124,13
Mindanao: 122,7 125,10 126,6
Borneo: 109,1 117,7 119,5 116,-4 110,-3
Sulawesi: 119,-5 120,1 125,1 121,-1 123,-5
Sumatra: 95,5 98,4 106,-3 105,-6 101,-3
Java: 105,-7 107,-6 113,-7 115,-9
New Guinea: 131,-1 138,-2 145,-4 150,-10 144,-8 142,-9 138,-8 137,-5
Australia: 114,-22 121,-19 126,-14 130,-15 131,-12 137,-12 136,-15 141,-17 142,-11 146,-19 153,-25
153,-31 150,-37 146,-39 140,-38 138,-34 135,-35 131,-31 124,-33 116,-35 115,-30
Tasmania: 145,-41 148,-41 147,-44
North Island: 173,-35 178,-38 175,-41 174,-39
South Island: 173,-41 174,-42 170,-46 167,-46
Hawaii: -158,22 -155,20 -156,19
