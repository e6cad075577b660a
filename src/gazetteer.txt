# A second source for the cities' positions, for cities.tests. Never fill it in from cities.stet.
# Each line is a country, a latitude as ±DDMM, a longitude as ±DDDMM, and a name.

# From zone.tab in release 2025b of the tz database, which is in the public domain.
US +2118 -15751 Honolulu
WS -1350 -17144 Apia
FJ -1808 +17825 Suva
NZ -3652 +17446 Auckland
AU -2728 +15302 Brisbane
AU -3352 +15113 Sydney
AU -3749 +14458 Melbourne
AU -3157 +11551 Perth
PG -0930 +14710 Port Moresby
JP +3539 +13944 Tokyo
KR +3733 +12658 Seoul
KP +3901 +12545 Pyongyang
TW +2503 +12130 Taipei
CN +3114 +12128 Shanghai
HK +2217 +11409 Hong Kong
CN +4348 +08735 Ürümqi
MN +4755 +10653 Ulaanbaatar
PH +1435 +12058 Manila
ID -0507 +11924 Makassar
ID -0610 +10648 Jakarta
SG +0117 +10351 Singapore
MY +0310 +10142 Kuala Lumpur
VN +1045 +10640 Ho Chi Minh City
KH +1133 +10455 Phnom Penh
LA +1758 +10236 Vientiane
TH +1345 +10031 Bangkok
MM +1647 +09610 Yangon
BD +2343 +09025 Dhaka
IN +2232 +08822 Kolkata
NP +2743 +08519 Kathmandu
LK +0656 +07951 Colombo
PK +2452 +06703 Karachi
AF +3431 +06912 Kabul
RU +4310 +13156 Vladivostok
RU +5216 +10420 Irkutsk
RU +5502 +08255 Novosibirsk
RU +5651 +06036 Yekaterinburg
RU +5545 +03737 Moscow
KZ +4315 +07657 Almaty
UZ +4120 +06918 Tashkent
TM +3757 +05823 Ashgabat
IR +3540 +05126 Tehran
AZ +4023 +04951 Baku
GE +4143 +04449 Tbilisi
AE +2518 +05518 Dubai
SA +2438 +04643 Riyadh
IQ +3321 +04425 Baghdad
SY +3330 +03618 Damascus
JO +3157 +03556 Amman
IL +3146 +03513 Jerusalem
TR +4101 +02858 Istanbul
FI +6010 +02458 Helsinki
SE +5920 +01803 Stockholm
NO +5955 +01045 Oslo
DK +5540 +01235 Copenhagen
LV +5657 +02406 Riga
BY +5354 +02734 Minsk
UA +5026 +03031 Kyiv
PL +5215 +02100 Warsaw
RO +4426 +02606 Bucharest
GR +3758 +02343 Athens
RS +4450 +02030 Belgrade
HU +4730 +01905 Budapest
AT +4813 +01620 Vienna
CZ +5005 +01426 Prague
DE +5230 +01322 Berlin
CH +4723 +00832 Zurich
IT +4154 +01229 Rome
NL +5222 +00454 Amsterdam
BE +5050 +00420 Brussels
FR +4852 +00220 Paris
ES +4024 -00341 Madrid
PT +3843 -00908 Lisbon
GB +5130 -00007 London
IE +5320 -00615 Dublin
IS +6409 -02151 Reykjavík
EG +3003 +03115 Cairo
LY +3254 +01311 Tripoli
TN +3648 +01011 Tunis
DZ +3647 +00303 Algiers
MA +3339 -00735 Casablanca
SD +1536 +03232 Khartoum
SS +0451 +03137 Juba
ER +1520 +03853 Asmara
ET +0902 +03842 Addis Ababa
SO +0204 +04522 Mogadishu
KE -0117 +03649 Nairobi
UG +0019 +03225 Kampala
RW -0157 +03004 Kigali
TZ -0648 +03917 Dar es Salaam
MG -1855 +04731 Antananarivo
MZ -2558 +03235 Maputo
ZW -1750 +03103 Harare
ZM -1525 +02817 Lusaka
ZA -2615 +02800 Johannesburg
AO -0848 +01314 Luanda
CD -1140 +02728 Lubumbashi
CD -0418 +01518 Kinshasa
CM +0403 +00942 Douala
TD +1207 +01503 N’Djamena
NG +0627 +00324 Lagos
NE +1331 +00207 Niamey
GH +0533 -00013 Accra
BF +1222 -00131 Ouagadougou
CI +0519 -00402 Abidjan
ML +1239 -00800 Bamako
GN +0931 -01343 Conakry
SN +1440 -01726 Dakar
BR -0803 -03454 Recife
BR -0343 -03830 Fortaleza
BR -1259 -03831 Salvador
BR -0127 -04829 Belém
BR -0308 -06001 Manaus
BR -2332 -04637 São Paulo
UY -3454 -05612 Montevideo
AR -3436 -05827 Buenos Aires
PY -2516 -05740 Asunción
CL -3327 -07040 Santiago
BO -1630 -06809 La Paz
PE -1203 -07703 Lima
CO +0436 -07405 Bogotá
VE +1030 -06656 Caracas
DO +1828 -06954 Santo Domingo
HT +1832 -07220 Port-au-Prince
CU +2308 -08222 Havana
PA +0858 -07932 Panama City
NI +1209 -08617 Managua
GT +1438 -09031 Guatemala City
MX +2058 -08937 Mérida
MX +1924 -09909 Mexico City
MX +2540 -10019 Monterrey
US +4042 -07400 New York
CA +4439 -06336 Halifax
CA +4339 -07923 Toronto
US +4219 -08302 Detroit
US +4151 -08739 Chicago
US +3944 -10459 Denver
US +3326 -11204 Phoenix
US +3403 -11814 Los Angeles
CA +4916 -12307 Vancouver
US +6113 -14954 Anchorage

# zone.tab lacks these. They were written out a second time from memory, so they catch a slip or an
# edit in the table, but not a position that was remembered wrongly twice.
JP +4304 +14121 Sapporo
JP +3442 +13530 Osaka
JP +3335 +13024 Fukuoka
CN +4545 +12638 Harbin
CN +4148 +12326 Shenyang
CN +3954 +11624 Beijing
CN +3640 +11659 Jinan
CN +3204 +11847 Nanjing
CN +3445 +11338 Zhengzhou
CN +3035 +11418 Wuhan
CN +2814 +11256 Changsha
CN +2841 +11553 Nanchang
CN +2604 +11918 Fuzhou
CN +2308 +11316 Guangzhou
CN +2249 +10819 Nanning
CN +2934 +10633 Chongqing
CN +3040 +10404 Chengdu
CN +2503 +10242 Kunming
CN +3416 +10856 Xi’an
CN +3752 +11233 Taiyuan
CN +3604 +10350 Lanzhou
CN +2939 +09107 Lhasa
PH +1018 +12354 Cebu
PH +0704 +12536 Davao
ID -0715 +11245 Surabaya
ID -0116 +11650 Balikpapan
ID -0259 +10445 Palembang
ID +0335 +09840 Medan
VN +2102 +10551 Hanoi
MM +2159 +09605 Mandalay
BD +2220 +09150 Chittagong
IN +2610 +09145 Guwahati
IN +2536 +08508 Patna
IN +2321 +08520 Ranchi
IN +2016 +08550 Bhubaneswar
IN +2519 +08301 Varanasi
IN +2651 +08057 Lucknow
IN +2837 +07714 Delhi
IN +3138 +07452 Amritsar
IN +2655 +07549 Jaipur
IN +2316 +07725 Bhopal
IN +2109 +07905 Nagpur
IN +2302 +07235 Ahmedabad
IN +1905 +07253 Mumbai
IN +1722 +07828 Hyderabad
IN +1742 +08318 Visakhapatnam
IN +1259 +07735 Bengaluru
IN +1305 +08016 Chennai
IN +0956 +07616 Kochi
PK +3133 +07421 Lahore
PK +3342 +07304 Islamabad
RU +5547 +04907 Kazan
RU +4714 +03942 Rostov
RU +5956 +03019 Saint Petersburg
IR +3618 +05936 Mashhad
IR +2937 +05232 Shiraz
SA +2133 +03910 Jeddah
YE +1521 +04412 Sanaa
TR +3956 +03251 Ankara
DE +5056 +00657 Cologne
DE +4808 +01134 Munich
IT +4528 +00911 Milan
FR +4318 +00522 Marseille
ES +4123 +00211 Barcelona
GB +5329 -00215 Manchester
GB +5552 -00415 Glasgow
EG +2541 +03239 Luxor
MW -1359 +03347 Lilongwe
ZA -3356 +01825 Cape Town
CD +0031 +02512 Kisangani
NG +1200 +00831 Kano
NG +0904 +00729 Abuja
BR -1548 -04753 Brasília
BR -2255 -04312 Rio de Janeiro
BR -3002 -05114 Porto Alegre
EC -0013 -07831 Quito
MX +2041 -10321 Guadalajara
US +2546 -08012 Miami
US +3345 -08423 Atlanta
US +3854 -07702 Washington
US +4222 -07104 Boston
CA +4530 -07334 Montreal
US +4459 -09316 Minneapolis
US +2957 -09004 New Orleans
US +2946 -09523 Houston
CA +5103 -11404 Calgary
US +3747 -12225 San Francisco
US +4737 -12220 Seattle
