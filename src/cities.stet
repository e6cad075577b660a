// The whole house: everyone on Earth, each counted under one city near them. So a city's crowd
// takes in its countryside and the lesser cities around it. The figures are rough, for the early
// 2020s.

// Latitude is in degrees north, and longitude in degrees east.
pub table City     | title: Str         | latitude: F64 | longitude: F64 | millions: Millions {
  // Oceania and the Pacific
  honolulu         | "Honolulu"         | 21.3          | -157.9         | 1
  apia             | "Apia"             | -13.8         | -171.8         | 1
  suva             | "Suva"             | -18.1         | 178.4          | 2
  auckland         | "Auckland"         | -36.8         | 174.8          | 5
  brisbane         | "Brisbane"         | -27.5         | 153.0          | 5
  sydney           | "Sydney"           | -33.9         | 151.2          | 9
  melbourne        | "Melbourne"        | -37.8         | 145.0          | 9
  perth            | "Perth"            | -32.0         | 115.9          | 3
  port_moresby     | "Port Moresby"     | -9.4          | 147.2          | 11
  // East Asia
  sapporo          | "Sapporo"          | 43.1          | 141.4          | 12
  tokyo            | "Tokyo"            | 35.7          | 139.7          | 56
  osaka            | "Osaka"            | 34.7          | 135.5          | 40
  fukuoka          | "Fukuoka"          | 33.6          | 130.4          | 17
  seoul            | "Seoul"            | 37.6          | 127.0          | 52
  pyongyang        | "Pyongyang"        | 39.0          | 125.8          | 26
  taipei           | "Taipei"           | 25.0          | 121.6          | 24
  harbin           | "Harbin"           | 45.8          | 126.5          | 55
  shenyang         | "Shenyang"         | 41.8          | 123.4          | 43
  beijing          | "Beijing"          | 39.9          | 116.4          | 112
  jinan            | "Jinan"            | 36.7          | 117.0          | 102
  shanghai         | "Shanghai"         | 31.2          | 121.5          | 130
  nanjing          | "Nanjing"          | 32.1          | 118.8          | 108
  zhengzhou        | "Zhengzhou"        | 34.7          | 113.6          | 99
  wuhan            | "Wuhan"            | 30.6          | 114.3          | 60
  changsha         | "Changsha"         | 28.2          | 112.9          | 67
  nanchang         | "Nanchang"         | 28.7          | 115.9          | 45
  fuzhou           | "Fuzhou"           | 26.1          | 119.3          | 42
  guangzhou        | "Guangzhou"        | 23.1          | 113.3          | 108
  hong_kong        | "Hong Kong"        | 22.3          | 114.2          | 30
  nanning          | "Nanning"          | 22.8          | 108.4          | 60
  chongqing        | "Chongqing"        | 29.6          | 106.5          | 71
  chengdu          | "Chengdu"          | 30.7          | 104.1          | 84
  kunming          | "Kunming"          | 25.0          | 102.7          | 47
  xian             | "Xi’an"            | 34.3          | 108.9          | 40
  taiyuan          | "Taiyuan"          | 37.9          | 112.5          | 59
  lanzhou          | "Lanzhou"          | 36.1          | 103.8          | 38
  urumqi           | "Ürümqi"           | 43.8          | 87.6           | 26
  lhasa            | "Lhasa"            | 29.7          | 91.1           | 4
  ulaanbaatar      | "Ulaanbaatar"      | 47.9          | 106.9          | 3
  // Southeast Asia
  manila           | "Manila"           | 14.6          | 121.0          | 66
  cebu             | "Cebu"             | 10.3          | 123.9          | 22
  davao            | "Davao"            | 7.1           | 125.6          | 27
  makassar         | "Makassar"         | -5.1          | 119.4          | 31
  surabaya         | "Surabaya"         | -7.3          | 112.7          | 72
  jakarta          | "Jakarta"          | -6.2          | 106.8          | 102
  balikpapan       | "Balikpapan"       | -1.3          | 116.8          | 23
  palembang        | "Palembang"        | -3.0          | 104.8          | 26
  medan            | "Medan"            | 3.6           | 98.7           | 33
  singapore        | "Singapore"        | 1.3           | 103.8          | 10
  kuala_lumpur     | "Kuala Lumpur"     | 3.1           | 101.7          | 24
  ho_chi_minh_city | "Ho Chi Minh City" | 10.8          | 106.7          | 52
  hanoi            | "Hanoi"            | 21.0          | 105.8          | 47
  phnom_penh       | "Phnom Penh"       | 11.6          | 104.9          | 17
  vientiane        | "Vientiane"        | 18.0          | 102.6          | 8
  bangkok          | "Bangkok"          | 13.8          | 100.5          | 72
  yangon           | "Yangon"           | 16.8          | 96.2           | 30
  mandalay         | "Mandalay"         | 22.0          | 96.1           | 24
  // South Asia
  dhaka            | "Dhaka"            | 23.8          | 90.4           | 138
  chittagong       | "Chittagong"       | 22.4          | 91.8           | 36
  guwahati         | "Guwahati"         | 26.1          | 91.7           | 52
  kolkata          | "Kolkata"          | 22.6          | 88.4           | 102
  patna            | "Patna"            | 25.6          | 85.1           | 126
  ranchi           | "Ranchi"           | 23.3          | 85.3           | 40
  bhubaneswar      | "Bhubaneswar"      | 20.3          | 85.8           | 47
  kathmandu        | "Kathmandu"        | 27.7          | 85.3           | 31
  varanasi         | "Varanasi"         | 25.3          | 83.0           | 85
  lucknow          | "Lucknow"          | 26.8          | 80.9           | 98
  delhi            | "Delhi"            | 28.6          | 77.2           | 118
  amritsar         | "Amritsar"         | 31.6          | 74.9           | 52
  jaipur           | "Jaipur"           | 26.9          | 75.8           | 81
  bhopal           | "Bhopal"           | 23.3          | 77.4           | 86
  nagpur           | "Nagpur"           | 21.1          | 79.1           | 58
  ahmedabad        | "Ahmedabad"        | 23.0          | 72.6           | 71
  mumbai           | "Mumbai"           | 19.1          | 72.9           | 101
  hyderabad        | "Hyderabad"        | 17.4          | 78.5           | 52
  visakhapatnam    | "Visakhapatnam"    | 17.7          | 83.3           | 40
  bengaluru        | "Bengaluru"        | 13.0          | 77.6           | 68
  chennai          | "Chennai"          | 13.1          | 80.3           | 79
  kochi            | "Kochi"            | 9.9           | 76.3           | 36
  colombo          | "Colombo"          | 6.9           | 79.9           | 23
  lahore           | "Lahore"           | 31.5          | 74.3           | 110
  islamabad        | "Islamabad"        | 33.7          | 73.0           | 60
  karachi          | "Karachi"          | 24.9          | 67.0           | 74
  kabul            | "Kabul"            | 34.5          | 69.2           | 43
  // Central Asia and Russia
  vladivostok      | "Vladivostok"      | 43.1          | 131.9          | 7
  irkutsk          | "Irkutsk"          | 52.3          | 104.3          | 7
  novosibirsk      | "Novosibirsk"      | 55.0          | 82.9           | 12
  yekaterinburg    | "Yekaterinburg"    | 56.8          | 60.6           | 18
  kazan            | "Kazan"            | 55.8          | 49.1           | 24
  rostov           | "Rostov"           | 47.2          | 39.7           | 26
  moscow           | "Moscow"           | 55.8          | 37.6           | 38
  saint_petersburg | "Saint Petersburg" | 59.9          | 30.3           | 13
  almaty           | "Almaty"           | 43.2          | 76.9           | 26
  tashkent         | "Tashkent"         | 41.3          | 69.3           | 45
  ashgabat         | "Ashgabat"         | 38.0          | 58.4           | 7
  // The Middle East
  mashhad          | "Mashhad"          | 36.3          | 59.6           | 16
  tehran           | "Tehran"           | 35.7          | 51.4           | 52
  shiraz           | "Shiraz"           | 29.6          | 52.5           | 21
  baku             | "Baku"             | 40.4          | 49.9           | 10
  tbilisi          | "Tbilisi"          | 41.7          | 44.8           | 7
  dubai            | "Dubai"            | 25.2          | 55.3           | 19
  riyadh           | "Riyadh"           | 24.7          | 46.7           | 24
  jeddah           | "Jeddah"           | 21.5          | 39.2           | 15
  sanaa            | "Sanaa"            | 15.4          | 44.2           | 35
  baghdad          | "Baghdad"          | 33.3          | 44.4           | 45
  damascus         | "Damascus"         | 33.5          | 36.3           | 28
  amman            | "Amman"            | 32.0          | 35.9           | 11
  jerusalem        | "Jerusalem"        | 31.8          | 35.2           | 15
  ankara           | "Ankara"           | 39.9          | 32.9           | 47
  istanbul         | "Istanbul"         | 41.0          | 29.0           | 39
  // Europe
  helsinki         | "Helsinki"         | 60.2          | 24.9           | 7
  stockholm        | "Stockholm"        | 59.3          | 18.1           | 11
  oslo             | "Oslo"             | 59.9          | 10.8           | 5
  copenhagen       | "Copenhagen"       | 55.7          | 12.6           | 6
  riga             | "Riga"             | 56.9          | 24.1           | 5
  minsk            | "Minsk"            | 53.9          | 27.6           | 9
  kyiv             | "Kyiv"             | 50.5          | 30.5           | 41
  warsaw           | "Warsaw"           | 52.2          | 21.0           | 38
  bucharest        | "Bucharest"        | 44.4          | 26.1           | 29
  athens           | "Athens"           | 38.0          | 23.7           | 11
  belgrade         | "Belgrade"         | 44.8          | 20.5           | 21
  budapest         | "Budapest"         | 47.5          | 19.0           | 15
  vienna           | "Vienna"           | 48.2          | 16.4           | 9
  prague           | "Prague"           | 50.1          | 14.4           | 11
  berlin           | "Berlin"           | 52.5          | 13.4           | 28
  cologne          | "Cologne"          | 50.9          | 7.0            | 31
  munich           | "Munich"           | 48.1          | 11.6           | 25
  zurich           | "Zurich"           | 47.4          | 8.5            | 9
  milan            | "Milan"            | 45.5          | 9.2            | 27
  rome             | "Rome"             | 41.9          | 12.5           | 33
  amsterdam        | "Amsterdam"        | 52.4          | 4.9            | 18
  brussels         | "Brussels"         | 50.8          | 4.4            | 12
  paris            | "Paris"            | 48.9          | 2.4            | 42
  marseille        | "Marseille"        | 43.3          | 5.4            | 24
  barcelona        | "Barcelona"        | 41.4          | 2.2            | 16
  madrid           | "Madrid"           | 40.4          | -3.7           | 32
  lisbon           | "Lisbon"           | 38.7          | -9.1           | 10
  london           | "London"           | 51.5          | -0.1           | 40
  manchester       | "Manchester"       | 53.5          | -2.2           | 20
  glasgow          | "Glasgow"          | 55.9          | -4.3           | 6
  dublin           | "Dublin"           | 53.3          | -6.3           | 7
  reykjavik        | "Reykjavík"        | 64.1          | -21.9          | 1
  // Africa
  cairo            | "Cairo"            | 30.0          | 31.2           | 90
  luxor            | "Luxor"            | 25.7          | 32.6           | 23
  tripoli          | "Tripoli"          | 32.9          | 13.2           | 7
  tunis            | "Tunis"            | 36.8          | 10.2           | 12
  algiers          | "Algiers"          | 36.8          | 3.1            | 45
  casablanca       | "Casablanca"       | 33.6          | -7.6           | 38
  khartoum         | "Khartoum"         | 15.6          | 32.5           | 50
  juba             | "Juba"             | 4.9           | 31.6           | 11
  asmara           | "Asmara"           | 15.3          | 38.9           | 11
  addis_ababa      | "Addis Ababa"      | 9.0           | 38.7           | 123
  mogadishu        | "Mogadishu"        | 2.0           | 45.3           | 18
  nairobi          | "Nairobi"          | -1.3          | 36.8           | 56
  kampala          | "Kampala"          | 0.3           | 32.6           | 48
  kigali           | "Kigali"           | -1.9          | 30.1           | 27
  dar_es_salaam    | "Dar es Salaam"    | -6.8          | 39.3           | 68
  antananarivo     | "Antananarivo"     | -18.9         | 47.5           | 33
  lilongwe         | "Lilongwe"         | -14.0         | 33.8           | 36
  maputo           | "Maputo"           | -26.0         | 32.6           | 18
  harare           | "Harare"           | -17.8         | 31.1           | 16
  lusaka           | "Lusaka"           | -15.4         | 28.3           | 20
  johannesburg     | "Johannesburg"     | -26.2         | 28.0           | 50
  cape_town        | "Cape Town"        | -33.9         | 18.4           | 17
  luanda           | "Luanda"           | -8.8          | 13.2           | 37
  lubumbashi       | "Lubumbashi"       | -11.7         | 27.5           | 25
  kisangani        | "Kisangani"        | 0.5           | 25.2           | 35
  kinshasa         | "Kinshasa"         | -4.3          | 15.3           | 55
  douala           | "Douala"           | 4.1           | 9.7            | 32
  ndjamena         | "N’Djamena"        | 12.1          | 15.0           | 18
  kano             | "Kano"             | 12.0          | 8.5            | 90
  abuja            | "Abuja"            | 9.1           | 7.5            | 38
  lagos            | "Lagos"            | 6.5           | 3.4            | 114
  niamey           | "Niamey"           | 13.5          | 2.1            | 26
  accra            | "Accra"            | 5.6           | -0.2           | 42
  ouagadougou      | "Ouagadougou"      | 12.4          | -1.5           | 23
  abidjan          | "Abidjan"          | 5.4           | -4.0           | 29
  bamako           | "Bamako"           | 12.6          | -8.0           | 23
  conakry          | "Conakry"          | 9.6           | -13.6          | 28
  dakar            | "Dakar"            | 14.7          | -17.4          | 27
  // South America
  recife           | "Recife"           | -8.1          | -34.9          | 22
  fortaleza        | "Fortaleza"        | -3.7          | -38.5          | 16
  salvador         | "Salvador"         | -13.0         | -38.5          | 17
  belem            | "Belém"            | -1.5          | -48.5          | 15
  manaus           | "Manaus"           | -3.1          | -60.0          | 9
  brasilia         | "Brasília"         | -15.8         | -47.9          | 17
  rio_de_janeiro   | "Rio de Janeiro"   | -22.9         | -43.2          | 42
  sao_paulo        | "São Paulo"        | -23.6         | -46.6          | 58
  porto_alegre     | "Porto Alegre"     | -30.0         | -51.2          | 19
  montevideo       | "Montevideo"       | -34.9         | -56.2          | 3
  buenos_aires     | "Buenos Aires"     | -34.6         | -58.4          | 46
  asuncion         | "Asunción"         | -25.3         | -57.6          | 7
  santiago         | "Santiago"         | -33.4         | -70.7          | 20
  la_paz           | "La Paz"           | -16.5         | -68.1          | 12
  lima             | "Lima"             | -12.0         | -77.0          | 34
  quito            | "Quito"            | -0.2          | -78.5          | 18
  bogota           | "Bogotá"           | 4.7           | -74.1          | 52
  caracas          | "Caracas"          | 10.5          | -66.9          | 31
  // Central America and the Caribbean
  santo_domingo    | "Santo Domingo"    | 18.5          | -69.9          | 16
  port_au_prince   | "Port-au-Prince"   | 18.5          | -72.3          | 14
  havana           | "Havana"           | 23.1          | -82.4          | 11
  panama_city      | "Panama City"      | 9.0           | -79.5          | 10
  managua          | "Managua"          | 12.1          | -86.3          | 17
  guatemala_city   | "Guatemala City"   | 14.6          | -90.5          | 25
  // North America
  merida           | "Mérida"           | 21.0          | -89.6          | 14
  mexico_city      | "Mexico City"      | 19.4          | -99.1          | 62
  guadalajara      | "Guadalajara"      | 20.7          | -103.3         | 26
  monterrey        | "Monterrey"        | 25.7          | -100.3         | 19
  miami            | "Miami"            | 25.8          | -80.2          | 22
  atlanta          | "Atlanta"          | 33.7          | -84.4          | 39
  washington       | "Washington"       | 38.9          | -77.0          | 24
  new_york         | "New York"         | 40.7          | -74.0          | 38
  boston           | "Boston"           | 42.4          | -71.1          | 14
  halifax          | "Halifax"          | 44.6          | -63.6          | 3
  montreal         | "Montreal"         | 45.5          | -73.6          | 9
  toronto          | "Toronto"          | 43.7          | -79.4          | 15
  detroit          | "Detroit"          | 42.3          | -83.0          | 25
  chicago          | "Chicago"          | 41.9          | -87.6          | 38
  minneapolis      | "Minneapolis"      | 45.0          | -93.3          | 15
  new_orleans      | "New Orleans"      | 30.0          | -90.1          | 9
  houston          | "Houston"          | 29.8          | -95.4          | 36
  denver           | "Denver"           | 39.7          | -105.0         | 13
  calgary          | "Calgary"          | 51.0          | -114.1         | 6
  phoenix          | "Phoenix"          | 33.4          | -112.1         | 13
  los_angeles      | "Los Angeles"      | 34.1          | -118.2         | 30
  san_francisco    | "San Francisco"    | 37.8          | -122.4         | 16
  seattle          | "Seattle"          | 47.6          | -122.3         | 13
  vancouver        | "Vancouver"        | 49.3          | -123.1         | 5
  anchorage        | "Anchorage"        | 61.2          | -149.9         | 1
}

pub type Millions = Int where 1 <= it <= 8000

pub proof fn house_is_eight_billion() { claim City.all.sum(city => city.millions) == 8000 }
