# A fortnight with a new baby.
zone Europe/London

2026-11-02 00:10 warmed a bottle
2026-11-02 03:40 changed a nappy in the dark
2026-11-03 01:35 hummed the same song twice
2026-11-04 04:15 found the other sock
2026-11-05 05:50 ate toast over the sink
2026-11-06 00:10 warmed a bottle
2026-11-07 02:45 paced the landing
2026-11-08 23:20 folded very small clothes
2026-11-11 00:00 warmed a bottle
2026-11-12 04:20 achieved a burp
2026-11-13 11:45 reheated the same tea
2026-11-15 16:00 sat down
