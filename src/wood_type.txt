# A Tuscan display face, 100 units tall with the baseline at 100. The columns are:
# character | width | heavy strokes | light strokes | solid shapes | serifs on top | serifs below | spurs
# Strokes and shapes are SVG path data. The last three columns are positions from the left.
A|80|M41 8L62 92|M35 8L16 92M24 66H56||38|16 62|
B|72|M18 8V92M30 5H36C60 5 60 47 36 47H26M36 47C64 47 64 95 36 95H30|||18|18|18
C|70|M53 14Q47 4 37 4C19 4 14 26 14 50S19 96 37 96Q51 96 56 76||M45 23a10 10 0 1 0 0-.1|||14
D|76|M18 8V92M30 5H36C56 5 61 26 61 50S56 95 36 95H30|||18|18|18 61
E|68|M18 8V92|M24 5H62M24 95H62M20 50H48|M65 0V32Q59 10 42 10V0ZM65 100V68Q59 90 42 90V100ZM40 50L52 35V65Z|18|18|18
F|66|M18 8V92|M24 5H62M20 52H48|M65 0V32Q59 10 42 10V0ZM40 52L52 37V67Z|18|18|18
G|76|M53 14Q47 4 37 4C19 4 14 26 14 50S19 96 37 96Q57 96 57 74V58|M38 57H74|M45 23a10 10 0 1 0 0-.1|||14
H|80|M18 8V92M62 8V92|M18 50H62||18 62|18 62|18 62
I|37|M18 8V92|||18|18|18
J|64|M46 8V72C46 104 15 100 13 80||M3 75a10 10 0 1 0 0-.1|46||46
K|80|M18 8V92M39 42L62 92|M62 8L22 58||18 62|18 62|18
L|66|M18 8V92|M24 95H62|M65 100V64Q59 90 42 90V100Z|18|18|18
M|100|M22 8L47 90M82 8V92|M16 8V92M50 90L77 10||18 80|16 82|82
N|80|M21 8L58 98|M16 8V92M63 8V100||18 63|16|
O|76|M38 4C20 4 14 26 14 50S20 96 38 96S62 74 62 50S56 4 38 4Z|||||14 62
P|70|M18 8V92M30 5H36C64 5 64 56 36 56H26|||18|18|18
Q|78|M38 4C20 4 14 26 14 50S20 96 38 96S62 74 62 50S56 4 38 4ZM36 72Q48 112 68 108|||||14 62
R|78|M18 8V92M30 5H36C63 5 63 52 36 52H26M38 52Q54 54 60 92|||18|18 60|18
S|66|M50 15Q45 4 33 4C10 4 8 36 32 48S58 96 33 96Q20 96 15 84||M42 22a10 10 0 1 0 0-.1M3 77a10 10 0 1 0 0-.1|||
T|74|M37 6V92|M4 5H70|M2 0V34Q8 10 22 10V0ZM72 0V34Q66 10 52 10V0Z||37|37
U|80|M18 8V68Q18 96 40 96|M64 8V68Q64 96 40 96||18 64||18
V|78|M17 8L37 98|M63 8L42 98||17 63||
W|112|M17 8L33 98M56 8L73 98|M38 98L54 20M97 8L78 98||17 56 97||
X|78|M18 8L60 92|M62 8L16 92||18 62|16 60|
Y|78|M17 8L39 56V92|M63 8L42 56||17 63|39|
Z|68|M53 6L15 94|M6 5H62M6 95H62|M4 0V32Q10 10 26 10V0ZM65 100V68Q59 90 42 90V100Z|||
0|66|M33 4C18 4 14 26 14 50S18 96 33 96S52 74 52 50S48 4 33 4Z|||||
1|48|M28 0V92|M26 8L4 26|||28|28
2|64|M13 22C14-2 50-2 50 26C50 52 14 62 13 96|M4 95H60|M3 26a10 10 0 1 0 0-.1M62 100V70Q56 90 42 90V100Z|||
3|64|M13 18C18-2 48 0 48 25Q48 46 28 46Q51 46 51 70C51 102 16 100 12 80||M4 22a9 9 0 1 0 0-.1M2 76a10 10 0 1 0 0-.1|||
4|70|M47 0V92|M42 4L7 66H68|||47|
5|64|M15 48C34 30 51 44 51 68C51 102 16 100 12 80|M12 50L15 6H58|M2 76a10 10 0 1 0 0-.1|||
6|66|M49 14C38-4 14 2 14 54C14 110 53 106 53 68C53 34 20 38 15 60||M41 19a9 9 0 1 0 0-.1|||
7|62|M50 6Q27 48 27 92|M4 5H58|M2 0V32Q8 10 24 10V0Z||27|
8|66|M33 47C10 42 10 4 33 4S56 42 33 47C6 52 8 96 33 96S60 52 33 47Z|||||
9|66|M17 86C28 104 52 98 52 46C52-10 13-6 13 32C13 66 46 62 51 40||M7 81a9 9 0 1 0 0-.1|||
&|84|M70 96C50 84 20 46 20 22C20-2 50 0 48 22C46 44 13 48 13 74C13 104 52 100 60 74|M62 80L69 50M56 50H82||||
.|28|||M3 90a11 11 0 1 0 0-.1|||
,|28||M20 90Q21 106 8 113|M3 89a11 11 0 1 0 0-.1|||
:|28|||M3 90a11 11 0 1 0 0-.1M3 42a11 11 0 1 0 0-.1|||
'|28||M20 12Q21 28 8 35|M3 11a11 11 0 1 0 0-.1|||
’|28||M20 12Q21 28 8 35|M3 11a11 11 0 1 0 0-.1|||
-|40|||M4 46H36V62H4Z|||
!|32|||M3 8Q16-8 29 8L19 70H13ZM5 90a11 11 0 1 0 0-.1|||
?|60|M13 20C14-2 48-2 48 24C48 46 29 46 29 70||M3 24a10 10 0 1 0 0-.1M18 90a11 11 0 1 0 0-.1|||
(|36|M26-2Q2 50 26 104|||||
)|36|M10-2Q34 50 10 104|||||
/|46||M40 0L6 100||||
