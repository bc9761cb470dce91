evening 1: 5-- 12--- 10 6--
vreni wide_leap: 4- 8 6--- 5 4 10--, 10 5--- 4, 4 8 10--- 5, 4 6--- 12 8- 5
ueli long_last: 5- 6 7--- 8 9---, 7--- 8 9 6--, 4 7 9--- 10 11---, 12 10- 8 6 5 4--
ladina arch: 9--- 12--- 10-- 6, 7- 8 11- 4, 8--- 10- 6- 4, 4- 5 10-- 12--- 5-

evening 2: 12-- 6--- 4 5--
vreni long_last: 8 7 4 5 9---, 8--- 12-- 5--, 5 4 5 4- 5 5- 6 7--, 4-- 8--- 4---
ueli high_first: 12 10 6--- 5---, 11 9-- 8--- 5 4 7 10, 12- 10 8--- 5 4, 11- 7- 4- 12-
ladina bowl: 6 4--- 5- 10, 11--- 10 8-- 4 6 9 12, 9-- 7--- 5 8-- 11, 10 6 5-- 4--- 8 12
sepp wide_leap: 6- 12 10--- 5, 12 9 8 7 6 4 10 11, 4 5--- 8-- 12 6--, 7 5--- 7 12 8 5 11- 11

evening 3: 4-- 6 12 10 8 5
vreni quick_run: 5 8 10 8-- 6, 10 6 4 5 7---, 6--- 7-- 6 7 6 7 8, 11--- 12 12 7
ueli low_first: 4 5 6--- 6, 5 8 12 10 6 4-, 5--- 11 6 6, 4--- 8 12 10 6 5---
ladina wide_leap: 10--- 6 10 5--- 8, 4 10- 8 6---, 10 11 10- 4, 6 12--- 7--- 8
sepp low_last: 8 10--- 6--- 4, 12-- 10- 8 7 5, 12 10 8- 6--- 5 4, 6-- 9 11 8 4---
odile arch: 7- 11 9--- 6, 9 12--- 10--- 7 5, 5 7 11- 10 9 6, 5 10 12 11 9

evening 4: 5- 6--- 4--
vreni low_last: 4 6- 10-- 8- 5-, 12 7-- 6-- 9 6 8 4 5, 12 11-- 9 8 7 6 5 4, 12--- 8-- 6 5 4
ueli few_notes: 12 8--- 9, 10 6--- 4--, 9--- 7-- 4, 5- 9- 7-
ladina narrow_range: 8- 8 9-, 11 8 11--, 10- 9- 8- 9-, 4 5- 6-- 7-
sepp low_first: 5 7 6-- 6, 4 5 6--- 7--- 11, 5- 4 5, 4--- 5 4 5
odile arch: 4 5-- 10 6, 7- 11 12 8--- 5---, 10- 12--- 8-- 5, 5 10--- 8

evening 5: 11-- 10 10 9 9
vreni alphorn_fa: 9 4--- 5--- 11, 12 11 10 9 8--- 6 5 4, 4 6 10-- 11 9 5, 6--- 8 12 11 10-- 7 5
ueli repeat: 7- 6- 5- 5- 6-, 5 5 10- 5, 4 4 5-- 4 4 5--- 4, 5 4 4--- 5-
ladina long_first: 10-- 6 5-- 4, 10-- 11-- 10-- 9--, 10-- 5 4 6 12, 12--- 8 6 11---
sepp quick_run: 5--- 8 10 12, 8 9 11 7 4--- 8 7--, 6 5 4 4 5-- 5 6, 4 5- 6-- 7 8- 9 10 11
odile narrow_range: 7- 8- 6- 8-, 9 8 9 10 9-, 5-- 4 5-- 5 5-- 6, 11-- 10-- 9--

evening 6: 12--- 6 6 11 10 12
vreni long_first: 4--- 7 10-- 9 5, 10-- 6 4--- 5-- 8, 5--- 10 12, 8-- 6 5- 4---
ueli high_last: 6- 8 6-- 10 12---, 5-- 10--- 12-, 10 4 5- 6--- 8-- 12, 4 12 6 12
ladina repeat: 7 6 6- 4- 6- 9, 6 5 5--- 4 5-, 5 5 4 8 6 8--- 8- 8, 8 9 10-- 11 12 11-- 11-
sepp alphorn_fa: 11 8 7-- 4 5 9-, 4 5 6 9 10 11 12, 11 4-- 10 12, 11-- 7-- 7-- 7--
odile quick_run: 8 10 4 8--- 10--- 10, 4 5 6 8 11 12, 4-- 6 9 11 12 10 8 5, 12--- 11 10 9 8 7 6- 5

evening 7: 4- 6-- 10 12 8 5
vreni quick_run: 10 8 6 5, 4--- 6 10 12 11 9 7, 10 7 8 12, 10 6 5 8 12
ueli low_first: 5- 6 8 10, 4-- 12 6---, 4--- 6 10- 8--- 5, 4 5 6 9- 10 11 12
ladina low_last: 7 11-- 9--- 4, 10-- 7 6 4, 12 11 10 8 7-- 6 5---, 4- 5- 4- 4-
sepp wide_range: 12- 8 5 4-- 6-- 10-, 4--- 5--- 6 7 9 12, 5- 10 12 8--- 4, 10 4 6 12--
odile arch: 8 12--- 11--- 7, 6 8-- 10- 12 7 5, 10 12--- 4--, 9- 11--- 12 10-- 4

evening 8: 11 11--- 8 5 10 12 12--
vreni high_first: 12 10--- 6 5--- 4 8, 11- 11 11--- 12 12---, 12--- 8 10, 12 10--- 9--- 4
ueli quick_run: 8--- 6 4 5 10, 12 10 8 4, 5 12 10 4---, 10 5 4 8 12--
ladina many_notes: 8 5 11 4-- 8 10- 8, 12 9 6--- 4 7-- 8 10, 12 11 10- 8--- 7 5 4, 12 11 9 8 7 6 5 4---
sepp alphorn_fa: 6 5 5--- 5--- 11 7, 10 6 8- 11--, 12 11 10--- 11, 12 11--- 7 5 4 6 9 10
odile high_last: 8 8--- 12 9 11, 4--- 6 10-- 12, 6 4 10-- 12, 10 5 4 7 11

evening 9: 10--- 10 9---
vreni repeat: 6- 8--- 4 4 11 8, 9- 8 7--- 8 8, 9- 10- 10- 11- 10- 9-, 12-- 11 11 12 11 10- 11 10
ueli long_last: 10 8 6 5 4--, 5 6--- 10 11---, 9 10--- 11 6 5 12---, 12--- 9--- 4--
ladina few_notes: 5 8--- 10-, 7-- 6-- 11--, 10 12-- 8---, 11--- 9--- 6
sepp long_first: 7--- 10--- 12 8, 7-- 11 9--- 5 9-, 4-- 6--- 8 10 12--, 12-- 8 5--- 4- 6 10
odile narrow_range: 9 8-- 7-- 8 9 8 9 10, 8- 7 8--- 9--- 8, 5 8- 7--, 7 8 9 8 9 8 7 6

evening 10: 9 7 5 4- 6 8-- 10- 12
vreni wide_range: 7 11 10- 8 10 4--- 12, 12--- 9--- 5 4, 4--- 6 10 12-- 8 5, 12 10 6 5 4
ueli high_last: 8 6-- 7--- 9-- 11, 4--- 6 8 10 12, 4-- 5 8-- 12-, 5-- 6 8 9 12--
ladina many_notes: 11 7 5- 4 6-- 8 9, 9 10 9 8 7 8 9 8, 12 11 10 9 7- 6--- 5, 12- 11 7--- 5 6 8 10
sepp bowl: 12- 8- 5- 6- 10-, 10 6 4-- 5-- 8 12-, 10 8--- 6 12---, 12- 8 5 4 6 10--
odile quick_run: 6-- 8 4 5 8 8--, 10 6 8 10 6, 11--- 7 6 10 12, 4 5 8 12--- 9 6

evening 11: 12- 9 8 4--- 11
vreni wide_leap: 6 12--- 10-- 9---, 10- 5 8-- 12, 4- 6- 12- 8- 5-, 6 12 10 8-- 5---
ueli bowl: 10- 9 6--- 7 12, 8 5 6 10, 12 6 4 5--- 8 10---, 10 9-- 7 6 5--- 8 12
ladina alphorn_fa: 4--- 8-- 11 10 6-, 11 10--- 8 7 6-- 4, 11- 12- 11- 11-, 12 11 8 7 6 4
sepp wide_range: 7 4-- 6-- 12--, 12 9 8 6 4, 8--- 12--- 10 4 9, 9 7- 4- 6- 12
odile high_first: 12 8 6--- 5 4, 12 8--- 6-- 11--, 11 10 7 6 4 8-- 12-, 12 12 6 4--- 12--- 10

evening 12: 11 11 12- 11
vreni alphorn_fa: 8 11-- 12 9--- 6, 11 8 6-- 5 7 9 10 12, 11--- 9 4-- 7, 11 10 9- 8 6 5---
ueli homecoming: 6- 6 12 12--- 7 6, 6--- 9- 5--- 6, 12- 11 12-, 4- 9--- 12 4---
ladina repeat: 6 8 8--- 6-- 10, 4 6 8 5 5 12--, 7 6 7 6 6- 5 5, 4- 5 4--- 4- 5
sepp high_first: 12-- 8 5- 6---, 11 10-- 9 8 7 5 4, 12 10 8 7 6 5 4, 12 10 8 6 5 4--
odile narrow_range: 7 8- 9 10, 6-- 4 6--- 5 6 4, 9- 8- 8-, 8- 6- 6- 5-

evening 13: 5- 7- 11-
vreni steady: 12 10 8 6, 5- 6- 5- 4- 5-, 10 4 6 5 4 8, 4- 6- 10- 8- 5-
ueli climb: 6 7--- 8-- 9 10, 4- 6- 8- 10-, 4 5 12, 5- 7- 8- 10- 12-
ladina alphorn_fa: 5 10-- 11 8--, 12 11 10 9 8- 7 6 5, 12 10--- 8 7 5 6 9- 11, 5-- 4--- 8 11
sepp few_notes: 7--- 9--- 10-, 6 4--- 8, 8--- 9--- 10---, 12- 4--- 8---
odile high_last: 10 5--- 6 8 12, 4 5- 8--- 12, 7- 9 8 8 9-- 12--, 5 10- 12

evening 14: 11- 8 4 5--- 9 12
vreni alphorn_fa: 7 12 11--- 6--, 12- 11- 9- 8- 4-, 11 10-- 10--, 11 10--- 7 6 5
ueli high_first: 12 5 5--- 8 5-- 6, 12 10 9 8 6 5 4, 11-- 10 8- 6, 12 10- 8 6
ladina bowl: 9 5--- 4-- 8 10, 10 5 4 6-- 12---, 6- 5--- 4 10-- 12, 8--- 6 5-- 11
sepp wide_range: 6 4 5- 8--- 10 12, 8 12 10 4---, 5 7-- 9 12 10--- 8 4, 4--- 6 12 10 8 5--
odile high_last: 8 6--- 10 12---, 4 5 6 8 10 12, 10- 6-- 4--- 5 8 12, 4 5 6-- 7 8--- 9 12

evening 15: 12 9 7 6 4 8 10--- 11-
vreni alphorn_fa: 7 5- 4 8 12-- 11---, 11--- 10--- 7 4-, 4 5- 9-- 10 11 12 8- 7, 8 12-- 11-- 6 6 9 4 7
ueli high_last: 10 12 7 12-, 5- 6- 9--- 11-, 10-- 5 4--- 6 12, 5--- 8 9--- 11--
ladina quick_run: 7 9 10--- 11 8 4, 4--- 5 4 5 5 6---, 6- 8 9 10 12 10, 4 5 6 8--- 10---
sepp many_notes: 6 6- 12 8 5 6--- 10 7, 9 6- 4 5- 7 8--- 11, 12 7 7 5 5- 4- 12-- 10, 12- 11 10 9-- 6 4 5- 7
odile wide_range: 8- 4 8 12--- 4, 10 6 4 5 8--- 12, 4 5--- 6 8--- 11 12, 12 4 5 12---

evening 16: 6 8 11 12 10 7 5 4
vreni wide_range: 4 5 6- 8--- 10-- 12, 12 10 9--- 6 5 4---, 4 5 6 8 10--- 12, 4--- 5 10- 12--- 8
ueli alphorn_fa: 7 9--- 12 11 6, 8 9- 10--- 11, 12 11--- 9--- 5, 10 6 5--- 4 7 9 11
ladina arch: 7- 12 6--- 5, 4 6 8 12 11- 9 7, 7 8- 7- 6-, 7 8 7--- 6---
sepp steady: 6- 6- 7- 5- 5- 8-, 12 10 6 5 4, 12 10 8 7, 4 5 6 7 8 10 11 12
odile low_last: 10- 8 7--- 5 4, 5 6 12--- 10 4---, 10 9 11 5, 11-- 10 9 8- 7--- 4

evening 17: 12 6 5 4
vreni high_first: 12 5 4- 6 9 10-, 11 10 9 10--- 9 8 9 10-, 12 10 9--- 7 6-- 5 4, 12--- 8 5--- 6
ueli wide_range: 10 4 5-- 6 8--- 12, 6 10 12 8 5 4, 4 6 8 12-, 4 6 8-- 12--
ladina wide_leap: 7- 4 5 10---, 11 10-- 9 4-, 4 4--- 5 10 5-, 5- 11- 12- 4-
sepp steady: 4- 5- 6- 8- 10-, 10 5 4 8 12, 12 11 9 7 5 4, 11 10 9 8 7 6 4
odile descent: 12 11-- 10--- 6--, 10 8 6-- 5, 11 10 5-, 10-- 5-- 4--

evening 18: 4- 5- 6 7 8 9-- 10 12
vreni low_first: 4- 5-- 6 8 10-- 12-, 4 5-- 4 5, 5 8 12 10-- 6---, 4 5- 6---
ueli many_notes: 6 5 6- 7--- 6 5 4 5, 10 8--- 12 6 9-- 5 6, 9 10--- 11 11 11 12- 11 10, 10- 11 4 9-- 6 11- 5
ladina climb: 7 8--- 9 12, 5--- 6--- 8---, 8 9-- 12, 4 5-- 6 8-- 9---
sepp high_last: 7- 8- 10- 11- 12-, 10 7 5- 12--, 10 6--- 11 12, 10-- 4 6-- 9 12
odile quick_run: 5--- 7 10 6 4, 11 6 6 7 12 6, 12 11 12 11, 4 5 6 5 6-- 7

evening 19: 4 6 12 10 8 5
vreni steady: 4- 5- 8- 10-, 10 8 5 4 6 12, 10 8 6 5, 11-- 9-- 12-- 9--
ueli arch: 6- 8--- 12 10--- 7, 4 5 12--- 8--, 6- 8 10 11 7--- 4, 7 9--- 11--- 5
ladina low_last: 12 11 10--- 9 8-- 5, 5 6- 5 4 5, 4--- 4 8-- 4, 7 5 10 6 12 10- 4
sepp wide_leap: 8-- 5--- 5 12, 5- 6 11 12-- 10, 5 6 8- 12--- 4---, 6 12 10 8 5 4
odile low_first: 4 5--- 8 12, 5-- 7 9 11--- 8- 4, 5 6-- 9 10 12-, 4- 6--- 7

evening 20: 4 5 6 8 10--- 12---
vreni quick_run: 5 9- 12 10 6, 8 9--- 8 9 10, 11 10 9 5 4, 5-- 6 6 6
ueli climb: 4 5 6-- 8, 6-- 10-- 11-- 12--, 5 6 7 8 9 11 12, 4 8-- 9 11-- 12
ladina wide_range: 7 12- 8 4, 6 4 8 10 12, 4 6-- 10 12 8--- 5-, 4--- 12 9- 8---
sepp high_last: 7 5 4-- 6- 9 11, 4 6--- 8--- 12, 4- 6 8- 10 12--, 6-- 9 10 11
odile low_first: 4-- 6 7--- 8, 5 12- 8-, 4 8 10--- 12, 4 5-- 7 8 11--- 12

evening 21: 8-- 9-- 10-- 10--
vreni steady: 5- 6- 8- 9- 12-, 11-- 8-- 6-- 4--, 4 5 6 10 12, 10 8 6 5
ueli long_first: 5-- 9- 10 7, 12--- 10 6- 5--- 4, 10-- 5 6 8- 11, 12-- 8 6--- 4 5 7 10
ladina long_last: 10 5 4- 6-- 8--, 12--- 10 8 6 5--, 9- 7 8 9 7 5- 10---, 10 7--- 6- 8 12---
sepp repeat: 12 12 8 5--- 6, 6- 6--- 9 12, 9- 8- 8- 7- 10-, 12-- 4-- 4--
odile narrow_range: 9 8 7 6--- 7-, 8 6 6---, 11 12 12--- 11 11---, 12--- 11 10 11--- 11-

evening 22: 5 6 7- 8 9 12 11 4---
vreni wide_range: 4 5 6--- 8--- 10 12, 12- 10 8-- 6 5 4, 4 6 7 8- 9 12---, 4--- 5--- 8-- 12
ueli wide_leap: 10 5--- 4- 5-- 8, 5- 9 10 4 9 12- 7---, 12- 4 10 6--, 12 9 8--- 6-- 4 5 10
ladina long_last: 12 6- 5 8---, 5 6 7 8 9 10 11---, 8 12--- 7- 4---, 8-- 5-- 6-- 12--
sepp quick_run: 4 5 6 7 8 10, 11 8 6 5 4- 7 9, 10 4 10 12 4-, 4 6 7 9--- 11
odile arch: 6 8- 12 10-, 5 8 12- 6, 6-- 10-- 8-- 5--, 8- 10-- 4---

evening 23: 11 12 11--- 10 11
vreni alphorn_fa: 8--- 5 11 7--- 11, 8- 11 12 9 6 5, 9-- 11 12 10- 8-, 5 6 7--- 11- 12
ueli narrow_range: 10--- 8- 7, 8- 7- 6- 5- 6- 7-, 6 7 6-- 7-- 7, 10 11 12--- 11- 12---
ladina small_steps: 10 9-- 8-- 9-- 10 9, 12- 11 10 9 8- 7---, 8--- 9 8 9 9---, 8 9-- 9 10 9 9 10-- 11
sepp high_last: 8 5-- 4 6 10--- 12-, 5- 6 7 8 12, 4 5 12---, 4 5 6 8 10 12
odile high_first: 11 10 9- 8 7- 6, 12 10 8 4--- 5---, 11-- 9- 4-- 11, 11 4 11 9- 11 5

evening 24: 5--- 6 8 9-- 10 11 12
vreni long_first: 12--- 8 5 9, 4--- 7 8- 10-- 11, 12--- 10 8 6 5 4, 4--- 8--- 12 8--
ueli climb: 4 5 7--- 8 9, 6 10 12, 4 5- 10 12---, 4 5 6 8 10- 12
ladina quick_run: 11 8-- 6 4--- 5 7 10, 5--- 6--- 4 12 8, 10 8 6 5 4- 7 12--, 11--- 10 10 9 9 10
sepp high_last: 7 5 8 9--- 12, 4-- 5 6 7- 8 9- 11 12, 7 5 11 9 11 12 9 12, 8 4 5 6 10 12
odile many_notes: 11 9 7 4--- 5 6- 8-, 4 5 6--- 8 10-- 11 12, 4- 5 6 7 6 6--- 5 5, 9 8 9- 8--- 9 9- 8

evening 25: 11 9 7 4 5 6 10
vreni many_notes: 9 9 7 6 6 9 5 12, 4-- 8--- 10 12 11 9 7, 11-- 10 8-- 6 5 7 9 12, 10 8 7- 5- 4 6 9-- 12
ueli bowl: 8 6- 4-- 5--- 10, 12 8-- 5 9 11---, 11--- 9 6 5 8--- 12, 10-- 8- 4--- 5-
ladina high_first: 11- 8- 7- 6-, 12 6 8 10--- 5, 12 11-- 12 11---, 12-- 10 6- 4 9 5-
sepp steady: 6- 9- 11- 8- 7-, 4- 5- 6- 8- 10- 12-, 4 5 5 6 6, 10- 12- 4-
odile alphorn_fa: 4 7- 11 10--- 9, 6- 7- 9- 10- 11- 12-, 5 8- 10 12 11 9--- 7 4, 10 7 6- 4 5- 8 11--

evening 26: 8--- 4-- 6--
vreni all_even: 12--- 6- 8- 10 6- 10, 10 10--- 10---, 8 10 12--, 6 12 10 8-- 4
ueli long_last: 8 7 8 4--- 6---, 10 5 8--- 12---, 12 9--- 11---, 12 8--- 4 6 10---
ladina long_first: 5--- 8 4-- 5- 10, 11-- 9 6--- 10- 12-, 6--- 9-- 10 12, 12-- 10 8 7 6 5 4---
sepp bowl: 12 10 6 5- 4- 8---, 5--- 4--- 8- 11, 6 5--- 4 5, 12-- 6 4--- 5-- 8
odile few_notes: 7 5-- 8---, 11--- 7--- 5-, 12 5 8---, 10--- 4--- 5

evening 27: 5 6--- 6-- 11 4 11 5
vreni homecoming: 9 8 9-- 9, 8 12 6 10--- 8---, 9--- 8 8--- 9 8 9, 12-- 12-- 11 12
ueli many_notes: 10 12 8 6 9 12 7---, 4 5 6-- 7 8- 9- 11 12, 5-- 7 11 12 8 6 4---, 10 9 10--- 9 8 7 8- 7
ladina repeat: 7 10 9 9-- 4-- 4 6 6, 4-- 4- 4 5 5- 4, 8-- 9 9- 10---, 5 4 4-- 5
sepp alphorn_fa: 9 10 11 8 6-, 11 5--- 4, 12 7-- 5 4 6 9 10-- 11, 6 12 11 9- 8- 7 5
odile quick_run: 4- 5 7 8 9, 12 11 10 7--- 5 4, 10 6 4 5--- 8-- 11, 12 6 9 6- 8-- 4--

evening 28: 5 6 5--- 4-
vreni narrow_range: 6--- 7- 6 7-, 8 7--- 6 7 6 5 6--, 5 6 4--, 8 9 8 8 8--
ueli small_steps: 5 6--- 7--- 8, 9 8- 7--- 6 5 4--, 12--- 11 10- 10--- 9, 10 10 10--- 11 10
ladina low_first: 4 5- 6 7--- 8 10, 4--- 10 9 8 12, 5 7 10 11- 12---, 5-- 9 12
sepp arch: 9--- 10-- 12--- 8, 4 10 12--- 8--- 6, 9--- 12--- 5, 5- 8 9--- 10--- 4
odile low_last: 12- 10--- 8-- 7 5, 4-- 7- 12- 9- 10 6 4, 7 8 12--- 11 5, 6--- 10-- 12 8-- 4

evening 29: 12 8 4-- 10
vreni high_first: 12- 8--- 5--- 6, 12 10- 8 6 5 4--, 12- 7 4 5 8 9--- 10 11, 12- 11 11-- 12 11
ueli wide_leap: 6 10 5--- 6-, 8 7 5- 12---, 4 12-- 6-- 6 6 6--, 12 9 4--- 5--
ladina bowl: 8 5 4--- 6 10, 8- 4- 5- 8- 12-, 10 7-- 6 4--- 9 11 12, 12--- 6-- 5 4 8--
sepp wide_range: 6- 4--- 8-- 12, 12- 10- 8- 6- 5- 4-, 4 5- 6--- 12---, 4 5 7 8 9 10 11-- 12
odile all_even: 8- 10 6, 12 4--- 4 8- 8--, 12 10 6- 6--- 12- 6, 12- 8 4 6 10

evening 30: 4 5--- 6 7 8 9 10- 11
vreni small_steps: 4 5 6--- 7 6 7, 9- 8--- 9 8 9-, 4 5--- 6 6 7 8, 9-- 8--- 9 10
ueli alphorn_fa: 12 11- 8- 5, 5 6- 11 12---, 11 10 7 6 4---, 12 11 10 8 7 6 5 4
ladina low_first: 4 4--- 7 10--- 6, 4- 5 6-- 7 9- 10 11 12, 4-- 10 8---, 4 5 6 8--- 10 12
sepp quick_run: 8- 8--- 8 12 8, 4--- 6 8 9 11 12, 6 4 5 6 12 4 6, 5 6 12 8 4
odile high_last: 4 5- 6- 8 12, 10 7--- 8 12---, 12 7--- 6 11---, 4 5 8 10 11 12-

evening 31: 12 10--- 5 4 8--- 11
vreni wide_range: 12 6- 4--- 5 10---, 4- 5- 8- 10- 12-, 4 8 7-- 12 9 4--- 9, 6 4 6 6 9 4 5 12
ueli alphorn_fa: 6--- 12 11 10--, 5 8- 10- 11--- 12, 4 5--- 6 8 9 10- 11 12, 12-- 11--- 9 7 6
ladina high_first: 12 10 6 5--- 4, 12--- 11--- 10 10 9-, 11 12 11--- 11, 12 6 4 5-- 10-
sepp bowl: 10- 8 5--- 6, 10- 4 5 6, 9 5 8-, 12 8--- 4-- 10
odile high_last: 6 4 5- 8--- 10-- 12, 5-- 6 10 12, 10 8 6-- 5- 12---, 4 5-- 6 7 8 9-- 10 12

evening 32: 11 8-- 5
vreni low_last: 8 7-- 6-- 4-, 5--- 12-- 10 6 4--, 12 11 9 8--- 5--, 10 9 8 7 6 5--- 4
ueli alphorn_fa: 8 7 10 10-- 11 7 10---, 9-- 10 11--- 12---, 4 5 7 8 9 10 11 12, 6--- 12 11 10 7
ladina high_first: 11 9-- 8-- 7 6, 12 10--- 8 4 6-, 11- 12 11 11 10-, 12 10--- 8 6 4---
sepp few_notes: 5 9-- 8, 6 5 4, 5--- 6--- 8---, 10 8 6---
odile descent: 10 9-- 7, 12 10 9 8 7 6--- 5 4, 12-- 9-- 8-- 7--, 10--- 8 6 5 4

evening 33: 8 7 6 7 8-- 9---
vreni long_last: 5 6 8--- 10--, 10-- 5-- 6-- 12--, 8 9--- 10 11 10 9---, 6--- 5--- 8--
ueli bowl: 10 7 5 6--- 9, 10 8 7--- 6 12---, 12-- 11 9 8 5 4- 7--, 8 7- 5 9--- 11
ladina quick_run: 6 5 8 10-, 5 4 5--- 6 5 5 6 7, 4 7 9 10--- 11 8 6, 12 11- 10 9- 8 6 5 4
sepp small_steps: 8 9 9- 8 7, 11 10 9 8 7 6 5 4, 11--- 11 10, 8-- 8 7 8 8---
odile narrow_range: 9 8--- 7 6, 8 7 6 6-- 5 6, 8 9--- 11---, 5 7- 8

evening 34: 4 6 12 10 8- 5
vreni quick_run: 5 8 12 9 6, 12 12-- 11 11 10, 10 4 6 8 12 9 10 11, 9 10 9 8--- 8- 7
ueli low_first: 4 4 8-- 8 6, 4-- 5-- 6-- 7--, 4-- 5 6 8- 10 12---, 5 5 10-- 12
ladina wide_leap: 6- 5 12- 10-, 10-- 5 4, 4 12--- 4 11 7 4-, 4--- 10 12--
sepp arch: 6- 9 12 10-- 8--- 5, 7--- 8 7 6, 10 11--- 5---, 5 6 5 4---
odile wide_range: 12 6 4-- 5--- 8, 4 6 8 10 12, 4 5-- 8 10--- 12, 12-- 8 5 4 6--- 10

evening 35: 11 10 9--- 8 7 6 5 4-
vreni many_notes: 9- 10--- 6 4 5 9 5 6, 7- 9-- 12 11 10 8 5--, 4 5 6- 7 8 9- 10 12--, 12 5 10 7 10 9--- 8 10
ueli high_first: 12 10 6 5- 4 8, 12 11- 9-- 6, 12 9- 10 10 8-- 4 9, 11 6- 5 8--- 10-- 12
ladina low_last: 12 10 8-- 5-, 6-- 10 8 5 4, 4 6 10 12 8--- 5, 6 10 12 8-- 5 4
sepp quick_run: 10 6 5 4 8 12-, 6 8-- 12 11 9 7 5, 8-- 12 10 5 4-, 4 7 9 12- 10--- 8 6 5
odile alphorn_fa: 7- 8--- 9 12 11, 12 11--- 9 7-- 5, 7--- 11 12 5 10, 4 5 6 8 9 10 11- 12

evening 36: 4 6 8 10 11 9 7- 5---
vreni alphorn_fa: 11- 10-- 8-- 6, 10 11 10 9 9, 11 9 6 4 5--- 7 10 12, 4--- 5 9 11--- 12-
ueli quick_run: 6- 5 7 7, 11 10 9 8 6 5 4, 10 5--- 6 7 12, 10 8 6 5 7 9- 11
ladina long_last: 9 10--- 6 8 11 8---, 4 6 8--- 9--, 12--- 6- 4 11---, 12 10--- 6- 4 8---
sepp many_notes: 4 5--- 6 7- 9 10 12-, 6 7-- 6 6-- 7 8 8, 5 7 9-- 12 10--- 6 4, 5 12 7 4- 7 9 10--- 4
odile low_first: 4-- 5--- 7--- 9, 4- 5- 10- 12- 8- 6-, 5 10 4 9 7-, 4- 5- 6- 8- 10-

evening 37: 4- 11 6 5---
vreni low_last: 12- 10-- 9 8--- 7 5, 6 11-- 12 7-- 5, 12 10- 8 6 5--- 4--, 12- 10- 8- 5-
ueli low_first: 5 8- 10, 5 10--- 4 10--- 10, 4 5 6 7 8- 9 11--- 12, 4 5--- 11-- 8---
ladina wide_leap: 7 12 4-- 9--- 6-, 11 7-- 5 4- 10, 11- 7 11 6 10, 10 8 12- 5
sepp alphorn_fa: 11 8--- 6-- 10---, 4 5 7- 8 9 10 11--- 12, 12 8 7 5 6 9-- 11, 11 10 10 9 8 5 11- 5
odile arch: 8 12 6-- 5, 8 10--- 9, 4--- 10- 12- 6-- 5, 6 12 10--- 8--

evening 38: 12 5 4 6 8
vreni high_first: 12 10-- 6 5 8--, 12 8 6-- 5, 12 11 11 10 9 8, 12 5 4- 8 10
ueli quick_run: 4 5 6 8--- 10---, 11--- 9 8 4- 6 10 12, 11--- 9 7 6 4---, 12--- 10 7 5 6- 9 11-
ladina bowl: 9 6- 4 5 7--- 8- 10, 10 4--- 5-- 8, 9--- 4 8 12, 10 8 6 5 4 7 9 12
sepp wide_leap: 8- 6- 5- 10-, 12--- 11--- 9 4, 10- 8- 10- 4- 6-, 4- 4- 10- 6 5
odile wide_range: 4 5-- 6 9 12- 10-- 7, 12 8 6 5- 4, 12- 8- 4- 6-, 8 12 10 5--- 4

evening 39: 4--- 10--- 6
vreni all_even: 6 10--- 8, 6 6 12 4-, 8 6 10-, 12 12- 12 10--
ueli arch: 5 10 12- 8 6, 7 8 7- 6, 7 9 10 11-- 12 8, 5 8 12 10 6 4
ladina few_notes: 10--- 9 7-, 10 6 8, 5--- 4--- 8---, 9- 7--- 10
sepp wide_leap: 10 4--- 5 8---, 10 4--- 11--- 5 4-, 11 8 6 5 12, 6 12 6-- 10--
odile long_first: 8-- 5 6 10---, 5--- 12--- 10 4, 5-- 10 12 8--, 4-- 5-- 10-- 12--

evening 40: 4- 5- 5-
vreni low_last: 6-- 8 6--- 4, 12 6 5 4, 5-- 8 12--- 10 6 4-, 12 11- 9 8--- 5-- 4
ueli narrow_range: 10 9 10--- 9 8---, 10--- 9--- 8, 9- 9 10- 8, 6- 6 5-- 6--- 4 5
ladina small_steps: 8 9 10 9 8 7-, 7--- 6 5 4---, 12-- 11- 10 9- 8 7 6 5, 10 11--- 10 11 11 10
sepp steady: 10- 8- 7- 6- 5- 4-, 4 7 10 11 12, 10 11 12 11 10 10, 4- 5- 6- 8- 11- 12-
odile few_notes: 8-- 10 12, 5- 12-- 9, 5--- 8 6, 7--- 6 7

evening 41: 11 12 11-- 12-
vreni zigzag: 10 5 12--- 7, 4 5 4--- 6, 12 5 10--- 6---, 8 6- 10 4 8
ueli high_first: 11 9 8-- 6--- 4, 12--- 8-- 4-- 10, 12 8 7- 5, 11 8- 5 4 6 7--- 9 10
ladina alphorn_fa: 6- 5--- 11- 7, 4 6 10--- 11 12, 10--- 6 4--- 9 11, 12 11 9 8 7 6 4--- 5
sepp small_steps: 10 11-- 11- 10--- 9 8, 4-- 5 4---, 12 11 10 9 8- 7 6 5, 11 10 9--- 8 7 6 5 4-
odile high_last: 10- 5 6- 12---, 4 5 6-- 10 12, 6--- 7 8 12, 4--- 5- 6 8 10-- 12

evening 42: 10 11 12---
vreni alphorn_fa: 10-- 11 9- 5, 10 12 7 11 4 6 11 12, 4 5 6-- 8 9 10 11 12, 4--- 5 7 11--- 12
ueli long_last: 9 6-- 4 5-- 7 10--, 8 8- 9--- 8---, 4 6 7 8 9 10--- 12--, 4 5 6 8- 10 12---
ladina few_notes: 9-- 4--- 6-, 4 7- 6, 4 7--- 9---, 6--- 4-- 11---
sepp climb: 5- 6 8--- 10, 5- 6--- 8 11, 8-- 9-- 10-- 11--, 4 6 9 11--- 12---
odile small_steps: 5 6 7--- 6 7, 8--- 9 8-- 9---, 12--- 11 11- 11 10 9--, 8--- 7 8 9 10 11--

evening 43: 6- 11 12---
vreni wide_leap: 5 10 12- 6, 10 5- 5--- 11 10 4 9 12, 4 11 12--- 11--- 8, 6- 12--- 8--- 5 4
ueli climb: 4- 5 6 7-- 8 10, 6--- 7 9 10 12, 5 6--- 8 10-- 12, 5 6 7- 8 9 10 11
ladina high_last: 8 10 11-- 12, 8 5- 6 12, 8- 4 6 10--- 12, 11 7 4 6 8 9 12---
sepp alphorn_fa: 7 5--- 9 11 12--, 11 11-- 11 10 9 9 8-- 7, 12 9 7 6 5- 8-- 11, 12 11 9 8- 7 6--- 5 4
odile few_notes: 9 8 12---, 4--- 5--- 5, 8- 12 5, 4--- 8--- 10---

evening 44: 11 10--- 7--- 6 5 4
vreni low_last: 10--- 7- 4, 6-- 12 11 9-- 5, 11- 4- 4-, 4 10 12 8 5-
ueli quick_run: 9 5 4 6 7 8--- 10, 5 4 5 5 6 5, 4 9 6, 5-- 6 12 7
ladina alphorn_fa: 10- 8- 6- 9- 11-, 5 10 11--- 11 5---, 4--- 6 9- 12 11 8 5, 12 11 9--- 5
sepp high_first: 11 9-- 8 7-- 5 4-, 12 8 5- 6 10---, 12 10--- 8 6 5--- 4, 11 8- 8 7--- 11 5- 8
odile descent: 10-- 6--- 5--- 4, 10 9 8 7 6, 11-- 10 9 6--- 4, 6--- 5 4-

evening 45: 10-- 5 8 12
vreni quick_run: 4- 6 7 9 10, 8 8--- 7 8 9 10- 9-, 12 8 6 4, 5 6 8 9 10 11 12
ueli high_last: 6- 8 11 12, 4 9-- 7 9 12--, 4 11-- 11--, 4 5 8-- 10 12
ladina wide_leap: 5 4 12 5- 6- 10, 10- 5 11-, 11 10 5--- 4 6 8 9 12, 10--- 4 5--- 6
sepp bowl: 10 8 5- 4-- 6 12-, 12 11 10 7 5 6 8 9, 8- 6- 5 9, 5--- 4--- 5---
odile long_first: 9-- 10 7, 11-- 10- 9 6 5--, 8-- 5 6 10--- 12, 9-- 10 11 10

evening 46: 4 5 8- 9 11 12
vreni quick_run: 7- 8 7 8 7 6, 12 10 8- 6 5 4, 11 10 9-- 8 7- 6 5 4, 4 5 4-- 5 4 5
ueli alphorn_fa: 9 12 11--- 8 5-, 7 5 11 4 4 11 12, 12- 11- 9- 8- 5- 4-, 11- 9 7--- 4 8 10 12-
ladina low_first: 4--- 5--- 8- 10, 5 4- 10---, 4- 5 7--- 8 10- 12, 4 5 6- 10-- 12
sepp high_last: 10 8- 4 6 9- 11, 4-- 5 6--- 8 9 12-, 5 6 8 12-, 10--- 11 10--- 11--
odile climb: 5 6- 8 10-- 12---, 4 6 7 8 9 10, 4 5 8- 12, 8--- 10 12

evening 47: 5 10 9 4 10 12-- 8-- 7
vreni many_notes: 6--- 7 6 7 8 7 6 7-, 5 7 8--- 9 10-- 11 12, 4 5 6--- 7 8 10 11- 12, 4-- 5- 7 8 10 11 12--
ueli wide_leap: 9--- 5 10, 8- 4 4 5 12---, 6-- 12 10 8 5--, 12 6- 4 5 10
ladina low_first: 5 8 9--- 12- 6-, 4--- 5-- 6-- 8 10, 4-- 10 6-- 4--- 12, 4- 6 8--- 9 12
sepp wide_range: 12 8 6- 5 4, 4 5- 6--- 9 10 12-, 5 8- 12--- 6 4--, 12- 10- 8- 6- 5- 4-
odile quick_run: 10 9--- 6 5 4 7 8 12, 4--- 5 5 4 5, 4 5--- 6 7 8 10 11 12, 5 7 11 10 9 8 4

evening 48: 4 4 8 7 7 4 12- 9
vreni wide_range: 4 5 6--- 8 10 12, 12 6 4--- 5-- 8 10, 12 11 10 8 7 6 5--- 4-, 5-- 6-- 12-- 4--
ueli repeat: 10- 8 12 12- 12, 4 5 5- 4 5, 5 5- 4 5 4 5--- 5, 4-- 11-- 12 12--- 5
ladina quick_run: 10--- 9 12 8, 7 10-- 12 7 7 11 12-- 5, 4 7 10- 12 11 8 5, 10--- 5- 10 12 9 11
sepp low_first: 4- 5 6 10---, 4 11 12 10 9 7--- 6, 4 11 5 4 4, 5--- 6 7 8 10 12--
odile many_notes: 10 12 11 7 8 11 7--- 7-, 12 11 10 9 8 7 6- 5, 6 9--- 12 11 8- 7 5-, 9 5 5 5 5 10 4 12-

evening 49: 12--- 10 8 6 5--- 4
vreni long_first: 8--- 6- 5- 4-, 4--- 5 6 8 12, 12--- 8 6- 4---, 9--- 7 6-- 10
ueli descent: 8 7 5- 4, 12 10- 9 6- 5, 12 11--- 10 6---, 8--- 6-- 5 4
ladina quick_run: 7- 4 6 9, 10 7 7 8-- 11 4 6- 6, 5 7 8 9 10--- 12-, 4 5-- 6 8 9- 10 11 12
sepp low_last: 12- 10 8 6- 5-, 7-- 10 12-- 9--- 4, 10 8--- 6 5, 6--- 5--- 4
odile wide_range: 4 5-- 7--- 10 12, 12 10 9-- 8 6--- 5 4, 10 6-- 4 5- 8- 12, 4 5--- 6 8-- 10 12-

evening 50: 4 5--- 10 12-
vreni low_first: 5- 7 8 9--- 11, 5 4--- 4 5, 4--- 8 12 5---, 4 5 6 7 8 10- 11
ueli climb: 4 5 6--- 8---, 7--- 9 10- 11- 12, 4- 5- 6 8 10 12--, 5--- 7 9--- 10--
ladina wide_range: 4 5 6-- 8-- 10-- 12, 12--- 8--- 4---, 4-- 5 6- 8-- 10 12-, 12 8 6 5--- 4
sepp wide_leap: 10 4--- 5 6, 11- 9 12 6 4, 10 12 9 12 6---, 6 4-- 4--- 12
odile high_last: 5 8 9 10-- 12, 10 8 6-- 4 7 11--- 12, 11 10 7 4 5 6 8 12, 4 5 6 8-- 10--- 12

evening 51: 12 10 9 7 5 6 8 11
vreni bowl: 10 7--- 5--- 4 9, 12-- 8--- 4-- 6 10, 11-- 5 4 6 8 9- 10 12-, 12 10 7 5 4 6 9- 11---
ueli alphorn_fa: 6 8 9 11 12, 11--- 7 6- 5---, 8-- 11-- 9-- 5--, 4-- 7 9 11 12
ladina steady: 6 10 10 12 10, 12- 11- 9- 5-, 10--- 6--- 12---, 4- 5- 6- 8- 10-
sepp high_last: 10 8-- 6 9-- 12, 5 6--- 8- 12---, 8--- 6 5 4 12, 6 7--- 8 9 10 11
odile high_first: 12 10 6--- 8-, 12 10-- 8 6 5 4, 12-- 6-- 9--, 12-- 11 10- 8- 6 5--

evening 52: 9--- 10 9 10 9--
vreni homecoming: 10 6 8--- 5 10, 9--- 9 9 9---, 5 4- 5 5, 8- 10--- 12 12-- 8
ueli narrow_range: 8-- 7 8--- 9- 8, 4 5--- 6 7, 11 9 8-, 9--- 8--- 7- 8
ladina zigzag: 7 10--- 5 10, 10- 9- 10- 9-, 8 6 8 5 6 4, 7 6 7--- 6-
sepp long_first: 5--- 10-- 12- 7, 11-- 9-- 5-- 8--, 11--- 9 6--- 5, 11--- 10 8 7 6
odile quick_run: 7 12 11 6, 12 8--- 5 4 6 10, 4 5 6 7 8- 9 11--- 12, 12 8 10 6--- 10

evening 53: 11-- 9 7 4-- 5 8 10 12
vreni alphorn_fa: 12- 11- 12- 6-, 4- 5 6--- 7 9 10 11 12, 10 11 10-, 4 6- 9 11 10 8-
ueli quick_run: 7- 4 6 4 6 5 9--, 4--- 5 8 12 10 6, 4-- 6 8 9, 4 5 7 10 12 9
ladina many_notes: 6-- 7 6 7 6--- 7 7, 11 9-- 7 5 8-- 10- 12, 12 9 7 4-- 5 6-- 8 10, 6 5 6 6 7 8 9 10
sepp high_last: 6 8--- 10 12--, 10 11 12 11-, 4 5--- 8 12, 4--- 5-- 10--- 12
odile long_first: 9--- 8 7 4-, 7-- 8-- 9 10 11-, 12--- 11 9 8 7 5 4, 12--- 8 7 5--- 4

evening 54: 10--- 10 11-- 11 12--
vreni repeat: 10 10--- 12--- 5 5 5, 8 11--- 11- 7--, 4-- 8-- 12-- 12--, 4 4 7 5 6-- 8 12
ueli high_last: 4 5 6-- 10 12, 11 8 10- 12, 8- 9 10-- 10 10 11, 5 6--- 10 12---
ladina narrow_range: 7 8 7--- 6-- 7- 6, 4- 6--- 5 5---, 4 5 6-, 4- 5- 4- 5- 6-
sepp alphorn_fa: 9 5- 4 8 11, 11 12 12--- 11 10---, 10 7 5 4-- 6 8-- 11, 12 11 9 8 7 6 5 4
odile long_first: 10-- 9 8-- 6 4, 12--- 8 5 6 10, 7--- 8--- 9 10, 12-- 10--- 9 6--

evening 55: 10--- 8--- 6 5 12
vreni long_first: 5--- 8 9-- 12, 10--- 8 8--- 6 10, 4-- 5-- 6 7 8 9 10 12, 4--- 5 6- 8 12---
ueli wide_leap: 5-- 6 10 5--- 10, 8 4 5 12, 4 11 6---, 12 5--- 4 8--- 10-
ladina high_last: 9 7-- 4 5 8 11-, 4--- 5--- 6 10- 12, 4--- 5- 8 10-- 12, 4--- 6 8 12
sepp bowl: 12- 5- 8 10, 10-- 8 4--- 6 9 12-, 12 10 6 5-- 4 8, 11 8 4 6 7- 9 12
odile quick_run: 11 8 7--- 6 5 4, 6 8 10 12, 12 5 4 6 10--, 5 4 5 4 5

evening 56: 12 10 7 4
vreni descent: 8- 7--- 6 5--- 4, 10 8 6 5-, 11- 10-- 8 7, 11 9- 7 6 5 4---
ueli steady: 9 8 6 7 6 9 5 6, 4-- 5-- 7-- 11--, 4 12 11 12 10 8 10 7, 8 9 10 11
ladina wide_range: 10 6 4--- 5 8 12-, 4 5- 7 9 12 11 8--- 6, 12 8 5 4-, 11 8 6 4--- 5- 9 12
sepp low_last: 11 10--- 9--- 7 4, 6- 12- 5- 5-, 4--- 6 8 10--- 12 5, 7- 8-- 10--- 5
odile high_first: 11- 10 9-- 7-- 6-, 12-- 4-- 8 10-, 12--- 11 10- 9 7 6 5 4, 12--- 10--- 9 8 7 5

evening 57: 6-- 10-- 11-- 12--
vreni long_first: 7--- 8 9, 5-- 5 10--- 9 7, 8-- 5--- 5--- 8, 8-- 9- 4 9-
ueli high_last: 6--- 9--- 11- 12, 9 5 7 12--, 11- 9 8- 6 4 7 10 12, 11 10- 11- 12--
ladina steady: 7- 8- 9- 12-, 12- 10- 5- 4- 8-, 10 8 6 5 4, 12- 10- 8- 6- 5- 4-
sepp alphorn_fa: 6 4- 5- 7-- 10 11-, 10- 11 8 6, 12 11 10 8 7 6- 5, 4 5- 6 8 9--- 10- 11
odile climb: 4 5--- 6-- 7-- 8, 6-- 8--- 10- 11, 6-- 8 10, 4- 5 8- 12

evening 58: 11 9 7-- 4 5 8-- 10 12
vreni high_last: 10 6--- 5 9 11-, 5-- 6 10- 12, 4 5--- 6 7- 12-, 12- 7- 5- 10- 11-
ueli bowl: 10- 6- 5- 4- 8-, 10--- 9-- 5 6, 12 5 4 10--, 12 5 7--- 8--
ladina wide_range: 12- 8- 4- 6- 10-, 10--- 12 5- 4 5-- 12, 4- 5- 6- 10- 12- 8-, 6 5 4--- 10 12-
sepp high_first: 11 9 8--- 6, 12-- 8-- 4-- 10--, 11--- 10 8 6, 11- 10- 9- 7- 6- 5-
odile alphorn_fa: 11 12--- 12-- 9 5, 6 11-- 10 11-, 5-- 6 8 9- 11--- 12, 11-- 11 10-- 10 9 10 10 9

evening 59: 11--- 7-- 4 10 5 11 5
vreni high_first: 11 7 4--- 10 5, 12 9 8 5- 4--- 6 10-, 11--- 10 9- 8 7 5, 12 11 9 7-- 6--- 5 4
ueli wide_leap: 10 5 4- 12 10- 8, 11-- 5-- 7-- 10--, 10 12 12 7-- 11 4 8- 11-, 5 10 10-- 6--
ladina many_notes: 10 7-- 5 4 6 9-- 12, 12 10 9-- 8 7 6 5, 4 5--- 6 7 9-- 11 12, 12 10 9 8 7 6 5
sepp alphorn_fa: 6 7-- 6 11 8--, 10 8 6 4-- 5--- 7 11, 5 12 11-- 6, 11 8 7-- 4 6 9--- 12
odile quick_run: 10 9-- 8 5 4, 12-- 11 10 10 11---, 12--- 11 9 8 7 6 4, 11 10 9 8 7- 6 5 4---

evening 60: 10--- 11 11--- 11 11-
vreni small_steps: 6- 7-- 8 9 10 9, 5- 4- 5 6 7---, 12 11 10 10-, 10 9 9 9 10
ueli narrow_range: 5- 6- 5- 4- 5- 6-, 8--- 10 11-, 6- 7- 8- 9-, 10 12--- 11-- 12---
ladina long_first: 6-- 9-- 11 10 4 9 5 10, 4-- 8 10, 4--- 5- 6 7 6, 4--- 10--- 11 7 5
sepp alphorn_fa: 10 12 11-- 7, 4 6 12 11-- 10 6- 12, 4 5 6 8 9 10 11 12, 4-- 6 7 8 9 11- 12--
odile high_last: 6 9--- 10 11---, 10 9 6-- 10 9--- 12, 4 5-- 8 12---, 8-- 10 12 4 8-- 5- 11

evening 61: 6 8-- 11 12 10 9 7 5--
vreni low_last: 8 4 6 9 10 5, 5 6- 6-- 5, 6--- 9 7 4, 4- 4- 5
ueli many_notes: 10 10 9 8 7 6- 7, 4 5 6-- 7 8 10-- 11 12, 12 12 11-- 11 12 11 10---, 12-- 11 10 9-- 8 7 6 4
ladina quick_run: 8 7 10 9--- 4 10, 5 4 5 4-, 4 5 6 8- 10, 12 10 7 5 4--
sepp arch: 9 12 11- 7---, 8 10- 12-- 6-, 4 6 10 12 8-- 5, 11 12- 11 10---
odile alphorn_fa: 6 10 11--- 8---, 5--- 4- 7 11--- 5, 5 6--- 7 8-- 10 11 12, 11 12 11--

evening 62: 10 5 4 8--- 12
vreni bowl: 8 5 6 10 12-, 11- 9- 8- 10-, 10- 6 5 4 8--- 12, 10--- 6 5--- 8 12
ueli wide_leap: 7-- 11 6- 7-- 4, 5- 10 12-- 7-, 10 5- 12---, 5 10 12 8--- 6 4
ladina high_last: 8- 7- 6- 5- 9- 11-, 4--- 5 6 8 10 12--, 10--- 8 12---, 10 10 9 10-- 11--- 11
sepp quick_run: 7 10--- 5 7 5 10 7- 6, 11 10 8 6 4, 12 11 10 8 7 6 5--- 4, 9 9 4 11 9 7 6-- 5
odile wide_range: 10 8 4-- 5 12--- 6-, 4- 5- 8 10 12, 5- 6- 8- 12- 10- 4-, 4--- 12 10 8--- 10

evening 63: 4 5 6 8--- 10 12
vreni quick_run: 4--- 5 6 8, 12 11 5 4 7 8 10-, 10 5 6 7 8, 5 6 11 12---
ueli high_last: 9- 6- 7- 12-, 4- 6 10 12---, 11--- 4 7- 8 12, 10--- 5 9 8--- 11
ladina low_first: 4 7 11--- 9- 6, 5 6--- 5 5--, 4 5 6- 10-- 12--- 8, 4-- 8--- 10 6---
sepp wide_range: 4 5--- 6- 8- 12, 12 10 9 8 7 5 4, 5 8-- 11 12-- 10 9 7 4, 5 8 12 10 6 4
odile climb: 4 5 6--- 8 9-, 7 8--- 9 11---, 5 8--- 9, 4- 5-- 6- 10---

evening 64: 10--- 6--- 4 8 12
vreni bowl: 10 4 6- 9, 12 10 9-- 7 4 6 8 11, 8- 4- 6- 7- 10-, 6- 4--- 5---
ueli all_even: 8 6 10- 12, 4 8 10-, 4 10 12 6-, 6 8--- 10-
ladina long_first: 12--- 10 8 7, 6--- 5 5-- 5-, 11--- 8--- 6 5, 4-- 6--- 7 11 12
sepp wide_range: 4 5 6--- 12-, 12 10 9 8--- 6 5 4, 10 4 6 7 9 11 12, 12 8 6-- 5-- 4--
odile high_last: 8-- 5-- 8 12, 4 5 8- 10 12--, 6--- 7 8 9 12--, 5- 6--- 8 10 12

evening 65: 5 4 8 11- 12
vreni wide_range: 5 10-- 4 5--- 12, 12 10 8- 6 5--- 4, 6- 4 8 12--, 4--- 6--- 12 9 8 5
ueli quick_run: 5-- 11 8 4 5 8, 6 12 8 4---, 12-- 11--- 10 7 6 5 4, 11--- 9 5 6 7 10- 12-
ladina low_first: 5 6 12--- 10, 5 6 8 10 12--, 4--- 6-- 7 8, 4- 5-- 10 4-- 5
sepp bowl: 8 5-- 6 7 10- 11-- 12, 12--- 8 5 6 10--, 10 8 4 5 6 7-- 9 12, 7--- 5--- 6 11
odile alphorn_fa: 11- 9- 5- 4- 10-, 4 6-- 8-- 10 11 9 7, 12- 11- 8- 7- 6-, 4- 10 11-- 6

evening 66: 6 12 9 5--- 4
vreni wide_leap: 12 5--- 4 7-, 5 10- 12--- 8---, 12 6--- 4 5- 8-, 11- 4- 10- 12-
ueli quick_run: 5 12 10 9---, 6 5 6 7 8- 7 6--- 7, 4 5- 9 10 11, 4- 5- 6 8 10 11
ladina wide_range: 4 5 6--- 8- 10 12, 4 5-- 8 12 6, 7-- 4-- 12--- 10 4, 10 6-- 8 4 7 12 11---
sepp arch: 4 5 8-- 12 10 6, 6 12-- 11 5, 4- 5- 12- 10- 9-, 4- 7 11 12- 8 6
odile low_last: 9--- 8- 6--- 4, 4 4-- 5 4, 11--- 9--- 7 6 5 4, 12 11 10--- 7- 5---

evening 67: 4 5 6--- 8 10 12
vreni low_first: 4 7 7 9--- 6-, 5- 9- 12- 10- 8- 4-, 4--- 10 8 4, 4 5 10-- 11
ueli wide_range: 12 10 6-- 5--- 4, 4--- 7-- 12, 12 10 8 6 4, 10- 10- 6- 12- 12- 4-
ladina quick_run: 9 8 10 8 11- 10 7 6-, 7 4 5, 5 5 6--- 5-- 4 4 5, 4 5 8 10 12 11 9 6
sepp high_last: 6--- 9-- 8 10-- 12, 11 12--- 12-- 11, 12 12 11 11 10 11---, 4- 5- 8- 10- 12-
odile climb: 4 5- 6- 10, 6 7 8 9 10-, 5 9-- 10--- 12, 4 5- 6 8 12-

evening 68: 10 9--- 10- 11- 12 11 10
vreni homecoming: 8- 7- 8- 7- 8- 8-, 8 4-- 8, 9 8 8 9 8 9 8 9, 11 11 12 11
ueli many_notes: 10 9 8 7--- 6 5 5- 6, 5 7 8-- 9 10 11--- 12, 4 9- 5 10--- 7 9 10 6, 4 7 10--- 12 9 8 6 5
ladina narrow_range: 6 7--- 8- 9---, 10 12 12, 6 6--- 6 6- 5---, 6- 5- 5- 6-
sepp alphorn_fa: 4- 5--- 7 10--- 11, 7 10- 12 11-- 8 5, 4 9- 10 9 11, 12 11- 9---
odile small_steps: 7 8--- 8 9-, 11-- 10 9 8 7 6 5 4--, 4--- 5--- 6---, 5 4 4- 5---

evening 69: 4 5 7 9 12--- 10 8- 6
vreni low_first: 4 6- 10 8, 5- 6- 8- 10- 12-, 4 5 6 8 10--- 12---, 5 6 10 12
ueli many_notes: 6 6 5- 12- 4 4 4 9, 12 10- 9 8- 7 6-- 5 4, 5 4 5 6 5 5 6, 12 10- 8-- 4 6 7- 9 11
ladina arch: 9 12--- 11 10-- 7-, 5-- 10-- 12-- 6--, 6 10-- 8--- 4-, 11 12 11- 9 4
sepp wide_range: 10 8- 5--- 4-- 6 12, 5 6 10-- 12 8- 4---, 4--- 6 8 11--- 12, 12 10 8--- 5 4
odile quick_run: 9 12-- 9 11 12, 12- 10 8 6 5 4, 11 10--- 8 7- 6 5 4, 4 6 10 12--- 8--- 5

evening 70: 11 7 5 4 6 10--- 12
vreni many_notes: 9 9 9 10 10 9 8--- 7-, 10 7-- 6-- 12 6 11 12 7, 7-- 12 10- 11 5-- 4 6, 8 10 7-- 10 10 8-- 7 9
ueli bowl: 9 8 9-- 10, 11 7- 5--- 6 8- 10 12, 10- 8 5--- 4 6 12, 12--- 5--- 10
ladina quick_run: 8 5 5 10 6, 12 10--- 7 6 8, 12 10 8 6 9 11, 8 12 10 9 5
sepp alphorn_fa: 7- 8 10 11 12, 8- 11 10--- 7 5--, 11- 11 10- 11--- 11, 11 11 12-- 9 9
odile wide_range: 12 10--- 8 6 5 4, 10--- 6 5- 4 8 12--, 12 6-- 4 5 8, 9-- 6 5- 12 10 9-- 4

evening 71: 4 5 12 10 8 6
vreni wide_leap: 6- 5 6--- 5 10---, 8- 11- 12- 10- 4-, 4--- 5 12--- 10, 5 5 10 10--
ueli low_first: 5 7 6-, 4 8-- 8 5, 4- 4 5 6--- 5 4--, 5 6 8--
ladina steady: 6 8 11 12 9, 12- 8- 6- 5- 4-, 4- 5- 6- 8- 10- 12-, 6--- 12--- 9---
sepp arch: 7 12 8- 6, 8-- 9 5---, 5--- 12-- 8 4--, 4 7 10--- 12 9-- 6
odile wide_range: 12 5--- 4 6--- 7, 6 7 8 10--- 12 9 5 4, 11 9 7 4 6 8 12, 5--- 6--- 12- 4

evening 72: 12 10 9 8--- 7-- 6 5
vreni low_last: 8--- 6 5--- 4, 11 12 4- 5, 8 4-- 6 4 5, 4 5 6-- 5 4 5- 4 4-
ueli descent: 10 9 8--- 5, 12-- 10-- 7-- 6--, 12 10 8--- 6-- 5 4-, 12--- 10- 4---
ladina high_first: 12- 8 5 4 6 10-, 12 5 12 9 6 5---, 12 10 9- 8- 7 5--- 4, 12 7 5 4--- 6 9- 10
sepp quick_run: 10 7 5 6 7-- 5 5, 4 5 6 8 12---, 4 5 5, 5 8 12 11 10 7 6
odile many_notes: 10 4 12- 12-- 10-- 5 9, 9- 7 4-- 5 6 8 10-, 12--- 11- 7 4 5 9- 10, 10 8 11 6--- 8 8 10 4

evening 73: 9 9 8 7-- 8 9 10 9-
vreni small_steps: 7 6-- 7-- 8 7 8 9 10, 12--- 11 12 11-- 12- 11, 12 11 12- 12 11-- 10---, 12 11 12 12 12-
ueli narrow_range: 9 10- 9 9-- 8, 6 5 4- 5, 6 4--- 6--- 6--, 6- 7 7--- 8---
ladina homecoming: 10 6--- 12 5 12--- 10, 7 10 9-- 7--, 12 11 12 11-- 12, 4-- 5 4---
sepp quick_run: 5 9 12 10 8, 11 10-- 9 8- 7 5 4, 10 8-- 7 6 5 4, 8-- 5- 4 6 12
odile many_notes: 10 9 10-- 9 9--- 8 7, 10 8 4 5--- 7 9 12, 5--- 6 5 6 5 4 5- 4, 4 5 6 8 12 11 10 7

evening 74: 7-- 12-- 4-- 8--
vreni wide_range: 12 9 8-- 5 4, 9 11- 11 7- 12 4 7, 4--- 8- 10 12, 8 12--- 4-- 10
ueli zigzag: 7-- 11 7 10, 4- 12--- 7- 10-, 7-- 6-- 7 6 7, 10 9-- 10-- 9-
ladina long_first: 7--- 4 6--- 10 11, 10--- 8 6 5---, 10-- 8--- 6 5 4, 4-- 5 6 10
sepp steady: 8- 5- 4- 6- 10-, 6-- 11-- 12--, 4- 10- 12-, 5 6 8 12 11 10 9 7
odile long_last: 10-- 6- 5- 4---, 4 5 6 7 8 9- 10 12---, 5- 8--- 12--, 12 8 6 5---

evening 75: 4 6 11 12 9 8 7 5
vreni wide_leap: 7- 8--- 12-- 5, 12 5 5 9--, 7--- 12 11- 9- 6 5, 5 11- 12--
ueli arch: 7 9- 10 12--- 11 8, 7 10 9-- 6, 5 10 12 6 4, 5-- 10 12 8
ladina alphorn_fa: 12 11--- 10 9 7--- 6, 5 7 8 9 10--- 11-- 12, 5 8-- 11 10--- 6 4, 6-- 8-- 11
sepp low_first: 4 6 8-- 5, 4 5--- 8- 9 10 11 12, 4--- 5 6 7 8-- 9 12, 5--- 6- 8 11 12---
odile steady: 6- 5- 10- 12-, 8 8 9 8 9 8 9, 12- 10- 8- 6- 5-, 12 7 5

evening 76: 7 10 11 4-
vreni alphorn_fa: 12 11- 9 7 6--- 5, 8 9 11--- 8 11- 9 10 12, 4 6 8--- 12 11 10 7 5-, 10 11 11 10- 10
ueli quick_run: 6 5 5- 10 8 10, 12 10 8 6 5 4, 11--- 10- 8 5 4, 12-- 10-- 9 7 6 5
ladina wide_leap: 7 12 11--- 10 6 10, 12-- 8-- 5-- 10--, 4 10-- 5 10 10 10---, 5- 10--- 12--- 6
sepp low_last: 9- 8--- 4, 5 6 7 9-- 10 12-- 8 4, 12 11 10 9 7 6 5--- 4-, 12 10 9 8 7 6 5 4--
odile arch: 8-- 9- 8- 7, 5 9 12 8 7- 6, 5--- 12 11 9, 8-- 12 11- 10 9- 7

evening 77: 10- 4- 6 8 12
vreni all_even: 4 6--- 8-- 10, 12--- 10- 8--- 12, 10-- 4 8 4-- 4--, 4 10 12---
ueli wide_range: 8 4--- 5 6 12, 12-- 8 7-- 5- 4, 4--- 6 8--- 10 12, 12 8 5 4--
ladina high_last: 5 9 10--- 11 12, 6 4--- 5 10 12--, 4 5 6--- 8- 10 12, 4 5-- 6 7 8 10 11-- 12
sepp quick_run: 6- 8 7 5 4-, 12 11 6 10 9--, 11 12- 11 12 11--- 10 11 12, 12 11 10 8 7 6
odile bowl: 7 4 5--- 6 8 9- 10, 9 5 4-- 11-, 10- 6- 4- 5- 8- 12-, 6- 5 8--- 10 12

evening 78: 10 9-- 10
vreni few_notes: 6 8-- 10, 9- 7 6, 11 11 10---, 11 10 7
ueli small_steps: 6 7--- 8-- 8, 9- 10- 9- 10- 9-, 10 9--- 8 7 6--, 8 9 10 9 8 7 7
ladina homecoming: 7 7 6 7 6--- 7---, 11 9--- 4 6 11-, 5 4 5 4 5, 9 10--- 9 9-
sepp bowl: 12 9--- 5 10---, 7--- 4 6 10, 12 8 6 4 5 7 10--- 11-, 12 7- 5 6--- 8-
odile narrow_range: 9 8 9-- 10 10, 8 7-- 5, 6 5 6--- 7, 10 9- 8-- 7 8 7

evening 79: 5--- 8--- 12---
vreni low_first: 5 7 8--- 8--- 12 10, 4 5 6 8 10--- 12, 4-- 6- 8--, 5--- 6--- 7- 6
ueli few_notes: 7 8--- 10, 12--- 9--- 7---, 10-- 5-- 4--, 4--- 8--- 4-
ladina high_last: 10 6 7--- 11, 4--- 5- 8-- 10- 12, 12 8- 4 11, 12 11 12 11 12 11 12 11
sepp steady: 5 6 8 10, 10- 11- 5- 6- 9- 10-, 4 5 8 10 11 12, 8--- 7--- 6---
odile climb: 4- 5-- 6-- 8-- 10, 7--- 9 10 12, 4 5 6 7 8 9- 11 12--, 4--- 5 6- 10

evening 80: 12 11 9 8--- 7 5 4
vreni alphorn_fa: 6 7- 11- 9-- 4, 5 9 10-- 11, 4 5 10 5 8 11 11 6, 4 6 8 9 11
ueli many_notes: 4 5-- 6 7 8 9 10-- 12, 10 11 12 11- 10- 9 10- 9, 12 12- 5 12 4--- 9 9, 12 10 9 7 6 5--- 4
ladina high_first: 12 8 5 6 10, 12 11 9-- 8--- 5- 4, 12 9 4 5--- 8 10, 12 10 9-- 5
sepp wide_range: 4 7--- 10 12, 12 10--- 8 6 5 4, 10- 8 4 7 9-- 11-- 12, 4 5 6 7-- 9-- 10 12
odile quick_run: 4 5-- 6 8 10, 10 8 6 5- 4, 6-- 6 6 5 4 5--, 6 6 5 5 6--- 6

evening 81: 4 6 7 10 11--- 9 8 5-
vreni many_notes: 12 10- 9--- 8 7- 6 4, 4- 5-- 6 8 9- 10 11, 12- 4--- 5 9 9 10 10 4, 12 11 9 8 7 6 5--- 4-
ueli arch: 4- 8- 10 8, 8 9 11- 12--- 10 6 5 4, 5--- 6 12 8---, 5 10 12 8 6-- 4
ladina quick_run: 9 9 10 9--- 10, 12 11 10 8 7 6, 5- 6-- 8 10 12, 9 9 8 8 8 9 10
sepp low_last: 7- 9 6 4, 12- 11- 10- 9- 8- 5-, 9 4--- 5---, 5 8--- 11 8 5
odile low_first: 5 6-- 9--- 12, 4 6 7--- 9 10 5, 5 6-- 5, 5 5 10--- 8--

evening 82: 12 6-- 7 11
vreni high_first: 12 8-- 4-- 6- 10-, 11 10-- 9-- 7 6---, 12--- 8 6--- 5 4, 12-- 11 10 10 9 10
ueli bowl: 12 8 5--- 4--- 6 10, 8- 7- 4- 6-, 9--- 4--- 8, 9--- 8 4- 6 11
ladina wide_leap: 7- 10 12- 7--- 12--, 8- 12- 6- 8- 10- 5-, 8 4 5--- 10 12---, 10- 5- 4- 8- 12-
sepp alphorn_fa: 8 12-- 7 6- 7--- 11, 11 10 9--- 8 6--- 5, 9- 6 5 8--- 9 9 11 7, 9-- 8 9- 10 10- 11--
odile high_last: 6 4--- 5 8 12, 12 11-- 11---, 10- 6 5 4 8--- 12-, 5 6 8--- 11 12

evening 83: 5 6 7 8 9 10 11-- 12
vreni climb: 6 9--- 10- 12, 4 6 8--- 9 10, 4 5 8-- 10 12, 4- 5- 6- 8- 10- 12-
ueli low_first: 4 5 6- 8--- 10, 4 12 12-- 5 10--, 5--- 8 10 12--, 4 5 6-- 8- 10--- 12
ladina small_steps: 9 10 10 9-- 8--- 7, 12--- 12 11 10--- 9 8, 12 11--- 12-- 11, 12 11 10---
sepp many_notes: 11 8 6--- 5-- 4 7 10, 6- 5 5 6 6 7--- 8, 10 8-- 7 5 4- 6- 11 12, 11 6 7 12 9 12 9
odile alphorn_fa: 5 7 8- 11-- 12 10-- 9, 12- 11 8 7 6---, 11 8 10 12, 5 6 7 8-- 9- 11-- 12

evening 84: 10-- 9 8 8 7 6 5 6--
vreni quick_run: 5--- 6 12 5 6, 12 11--- 9 7 6, 4 5 7 9 11--- 10 8 6-, 4 6 7 12
ueli repeat: 6 7 7 6 7--- 7, 12 6 8--- 5 5- 12 12-, 11- 10 10-- 11, 5-- 5 4--- 6-
ladina long_last: 10 9-- 8 7--- 5--, 7--- 4 8 11--, 12--- 12 4---, 7 6 7 7---
sepp many_notes: 6 5 6 5--- 6 7 8 7, 4 5 6 7 8 9 10 12, 4 5 7- 9 11- 10 8--, 12 10- 8 6--- 5 7 11-
odile long_first: 10-- 7- 6--- 4, 8-- 6 5--- 12--, 10-- 9 7 4-- 6- 8 11, 8--- 9 7 6 6 9--

evening 85: 6 10 12 11 9 4
vreni quick_run: 4 5 6 8--- 10 12, 8 5- 4--- 5 4 9 10 10, 9 8 6 4---, 4 6- 9 10 12
ueli alphorn_fa: 9-- 6 11- 6, 12- 11- 10 9 8 7- 5 4, 11 6 4-- 5 9 10, 9 11 8 4
ladina arch: 5 7--- 8 10 6---, 6 8 4, 4--- 12 11-- 10- 9 8, 5 8 9-- 11 12 10 6 4
sepp wide_range: 4- 6 8--- 9- 10- 12, 10-- 12-- 4--, 6 12-- 4 10 5 4, 12- 10- 8- 6- 5- 4-
odile wide_leap: 12 8 6--- 5 10, 4 6 10--- 4 4, 6 12 8 5-, 8 6--- 5 12

evening 86: 11--- 10 8 5 4--
vreni descent: 9 7--- 6 5 4, 10-- 9 8 7- 6, 10 8 6, 9-- 7-- 4--
ueli low_last: 11 4- 6 9- 4, 10 6 5 4--, 4 6--- 4, 12- 10-- 8--- 7 6 4
ladina high_first: 12 8--- 5--- 9 11, 12 10 4 8--- 12 6--, 11--- 5- 8 9--, 12--- 10--- 7 4--
sepp alphorn_fa: 6 9 11--- 10---, 11 9 6- 4- 8 10 12, 10 9--- 10--- 11- 11, 12- 11- 10 7 4 8 9---
odile quick_run: 9 10 9 10- 9 8, 4 5 6 7 8 10 11---, 11 8 5 10 12, 5 8 5 5-- 6

evening 87: 4 4 5 6 5 6 5-- 5
vreni small_steps: 8 7--- 6-- 7- 7 7, 11 12-- 11 10 11, 11- 10 9-- 8 7- 6 5 4, 8--- 9 10-- 9---
ueli narrow_range: 8 7 9--- 10, 11- 10 9 8---, 7- 6--- 5 4--, 4-- 5 4--- 5 4- 5
ladina low_first: 5 8--- 9 12 10 6, 5 10- 6 6, 4 7--- 9-- 11 10 8 6, 4 6 12--- 10--- 5
sepp quick_run: 9 7 5 4 6 8--- 10, 12-- 9 7 6 5--- 4, 10 10 9 8- 9-- 8 9 10-, 11 8 6 5 7 10- 12---
odile low_last: 8 6 4 6-- 4, 4 8--- 12 10- 5-, 4 6--- 8 10-- 12 5, 10 9 8 7 5 4

evening 88: 10-- 10- 10
vreni all_even: 6- 10 8- 12 12, 12 10--- 8 6 4--, 4--- 8 10---, 4-- 8 12 10 6
ueli long_first: 4--- 7 6- 9 6, 7--- 4 11 11---, 9-- 5-- 10-- 11--, 11-- 10 9 10--- 11
ladina small_steps: 8 7-- 8 9- 10-, 6--- 5 5 4-, 5 6 7 8 9 10, 4- 4- 4 5 4---
sepp homecoming: 10 11--- 9--- 10, 5--- 8- 5, 6 9 8 11 11--- 6, 6 5 5 6 6--
odile few_notes: 11- 12 8---, 5 8-- 12, 12--- 10 8, 6- 7--- 12---

evening 89: 12- 10 6 4-
vreni low_last: 12 8--- 6- 5, 4--- 6--- 5---, 10--- 8 6 5-- 4--, 5 8 7-- 4
ueli all_even: 10 6 4--- 8, 8 6- 12- 4---, 6-- 4 8 10--- 12--, 6 4 8--
ladina wide_range: 12 10--- 6 4 5-- 8-, 6- 4- 4- 8- 12-, 12 10 9 8 7- 6-- 5 4-, 12 11 10 9 8 6 5 4
sepp high_first: 12 8- 5 4 6--- 10-, 11-- 7 12- 7 9 9---, 12 9 7--- 4---, 12 8 7 6 4
odile descent: 12 10--- 6- 5, 11--- 10 8 6---, 10--- 8 6 5- 4, 11 10 9 8 7 6 5 4

evening 90: 10--- 8--- 4 5 6 12
vreni wide_leap: 6- 8- 10- 5- 12-, 4 8 10- 12 6, 5 11-- 12-- 10 9 8 7, 10 5-- 10-- 5 10-
ueli long_first: 5-- 8-- 4 4-- 6, 11-- 10-- 8, 4-- 7-- 11-- 10--, 6--- 4 5- 8-- 10 12
ladina quick_run: 4 5 7 11--- 8 6, 12- 10 8 7 6---, 5 6 7 6--- 6--, 4- 5 6 8 10 12---
sepp high_last: 5 6-- 8 10- 12, 12--- 4 5 12---, 10 6 5 8 12, 12-- 12 11--- 12
odile bowl: 10 6--- 5--- 8 12, 12 8 5 4 6--- 9 10, 11 10-- 8 6-- 4 7 9 12, 10-- 7--- 5 9 12--

evening 91: 5 8 10-- 12-- 6 4
vreni arch: 8 11 12-- 9, 8 9- 8---, 4--- 5 8 10 12 6, 6-- 8--- 4
ueli low_first: 4-- 7-- 10 6---, 5 6 10--- 12-, 4 5-- 8- 10, 4-- 5--- 6 8 12
ladina wide_leap: 12 8 5--- 10, 4 5-- 8-- 10 12 6, 8--- 12 10 5-, 9 4 12 6 6 6 9
sepp low_last: 9 7- 9 6--- 5, 11 10- 9--- 8 7 6 4, 12--- 10 8 5--- 4, 6 7-- 12--- 8 5-
odile wide_range: 4 5 8- 10--- 12, 12 8-- 6 4 5 10, 4 7 9- 12, 11 7 4 6- 8 9 12--

evening 92: 4-- 5--- 6 8 10 12
vreni low_first: 4 8 10--- 5, 4- 4- 5- 6- 6-, 4 6- 9 12 11- 8 5-, 5 7--- 8 10 11
ueli high_last: 5 6--- 8- 9 10 12, 11 9 7-- 6- 8 10 12--, 4-- 6--- 10 12---, 10-- 10 11-- 12-- 12 12
ladina quick_run: 4- 7 11 12 10, 11 7 4 8--- 9, 4 6--- 12 10 5, 6-- 8 9 11
sepp climb: 4 5 6- 8- 10, 6-- 7 8 9 10, 6-- 7 8- 9 10 11--, 4- 5 12---
odile wide_range: 4 5-- 6 8-- 10 12, 12- 10 8 6--- 5 4, 9 4- 8 10--- 12---, 10-- 4 5 8- 12-

evening 93: 10 4 5 4 12
vreni wide_leap: 6--- 8 12 7 5- 10, 8- 11- 9- 4- 5-, 7 10 4 4 11 10 11, 8 6-- 4--- 5 10 12-
ueli quick_run: 10 8 7 6--- 4--, 5 5 5 5 6, 7 9 12 12 11 12 10---, 5 8 10 12--
ladina high_last: 10 6--- 4 5 8--- 12, 5--- 9 11 12, 4 5 6 7 8 10 11 12--, 4-- 5 7- 8- 9 10 11 12
sepp zigzag: 8- 6- 12- 10-, 5 8--- 7 10--, 10 4- 12 4-- 8- 6--, 9- 12- 5- 10- 4-
odile wide_range: 4 5- 6- 9 10 12, 12- 6- 4- 10-, 4 10-- 12- 8, 4 5 7- 10 11 12--

evening 94: 4--- 5- 6 12-
vreni high_last: 6 7--- 9-- 10-- 12, 7- 6- 5- 11- 12-, 4 5 6 7-- 8 9 10 11, 10- 6- 4- 5- 8- 12-
ueli wide_range: 6 5- 4-- 8- 12--, 5 8 12 10 6 4, 12--- 5--- 4 10, 4 10--- 12- 5---
ladina wide_leap: 8 4 5--- 10 10-- 6, 4- 12-- 8-- 5, 8-- 9- 5 11--- 7-, 4- 5 8--- 12--- 6
sepp low_first: 5 4-- 6-- 10--, 5--- 6 10- 12, 4- 8 12--- 10 6 5, 4 5 8 12 11 10 9--- 7
odile climb: 6--- 7--- 9 10-, 4 5 6 10 12---, 5--- 6- 10-, 4 5 6 8 10 12

evening 95: 12--- 11 11--- 10- 11
vreni high_last: 8- 9 10- 9-- 10 11, 5 6- 10- 12, 6 5 4 8 10 12---, 5 6 8 9 11 12
ueli high_first: 12- 10- 8- 6-, 12 6- 7 8---, 12 10 9 8 6- 5, 12-- 9--- 7 6--
ladina small_steps: 7 8- 8--- 8 8-- 9, 8- 9- 10- 11- 12-, 9 9 10 11-- 10- 9-- 9, 6 6 6 7---
sepp alphorn_fa: 8- 5 6 9 11, 12 11 9--- 6-- 5 4, 4--- 11-- 12 8 7 5, 11--- 9 6 4-- 5 7 10
odile narrow_range: 10 9- 10--- 9, 10--- 7- 8--, 6 5--- 4-, 5 5 6- 5- 6 7--

evening 96: 6-- 8-- 4--
vreni all_even: 6--- 8--- 10-- 12, 12 8- 4 6 10--, 12- 8- 4-, 10 8--- 6
ueli long_first: 10--- 8 5- 6 12, 12--- 11 9--- 8 7, 5--- 10 10 7 6 8-- 9, 12-- 8 5
ladina few_notes: 6 9--- 10, 10-- 4--- 5, 6 7 11, 10 9- 7
sepp long_last: 5 9--- 6 8---, 11- 11--- 12 11--, 9-- 10-- 11-- 11--, 7 10 5 4- 10 10--
odile arch: 4 6- 10 12- 8--- 5, 7--- 10 12-- 9---, 4--- 6 8 12 10 5, 4 6- 9-- 7

evening 97: 10-- 6 4 8 12
vreni quick_run: 6 4 5 7 9-- 10, 12- 10 8 6 5 4, 6 12- 10--- 4 12 10, 4 6 8 9 10 12 7 5
ueli wide_range: 12 9- 7- 6- 5 4, 6 4 5 8 12--, 12--- 11-- 10 9 8 7 4, 10 8 4 7--- 9--- 12
ladina long_first: 7--- 4- 5 6 10, 4--- 5 7 8--- 10, 5--- 12 6-, 8--- 5-- 4- 6 10
sepp all_even: 10 6--- 6- 8, 8- 12- 10- 4-, 4 6-- 12, 10 4 6 8 12--
odile high_last: 5- 7 9- 10--- 12, 8 6 5-- 4 10--- 12-, 5 4 8--- 10-- 12-, 5 7 8-- 9- 10--- 11

evening 98: 4 4 5 5 4
vreni steady: 12- 8- 6- 10-, 4 7 8 9 12, 10- 6- 7- 9- 12-, 4- 6- 7- 8- 9-
ueli homecoming: 8 8 9-- 8- 9--- 8, 6 9 10--- 6, 10- 11 10-- 10, 12 6 12 4 12--- 12
ladina narrow_range: 6- 7- 8- 9-, 8 6- 5---, 8--- 9 10- 9 8---, 12- 11- 12- 11- 12-
sepp low_first: 4 5 4-- 5--- 6-, 4 5 12 10 8--- 6--, 5-- 6 8 9 11 10 7 4, 5-- 4--- 10-- 12
odile repeat: 10 8-- 12 12, 9-- 9-- 8-- 7--, 12- 11- 12- 11- 11- 10-, 6 7 8 8--- 7---

evening 99: 11-- 8-- 7-- 5--
vreni high_first: 12 8 6--- 5, 11-- 6-- 4-- 7--, 11--- 8- 7- 10, 11 11-- 12-- 11 12-- 11
ueli alphorn_fa: 5 9 11-- 8- 6, 12--- 11 11 10- 10 11, 12 11 10 9 8 7 6-, 11--- 5 4--- 9 10
ladina steady: 6 10 9 11 9 5 10, 12- 10- 9- 6- 5-, 6 8 10 12 11 9 7 4, 5 5 10 12 7
sepp low_last: 6 8-- 10--- 8 4- 5, 6 12- 8 4, 6 9 11 12 10--- 7 5 4, 6 10--- 8 6 4
odile descent: 12- 10--- 8, 10 9 7 6 4---, 10 8 5--- 4, 12- 10 9 8 7 6 5 4

evening 100: 5- 6-- 8--
vreni low_first: 5 9-- 10 11--- 7 6-, 5 4 8-- 6 5 9-- 12 10, 4 5 6 10-- 12-, 4 7--- 10 12 9 8 6
ueli narrow_range: 5- 5 6 6-, 10- 11- 10- 9-, 9 11 12---, 5 4 5 4 5 5
ladina few_notes: 10 5-- 8, 4--- 5-- 5, 9--- 6- 5, 12-- 10-- 8--
sepp long_last: 6 5 8 12 4-- 10--, 9 8 5- 7--- 11 12--, 6 5 4 8--- 10 12---, 10 12-- 6--
odile climb: 4--- 5 6-- 8- 10, 10 11- 12---, 4 5- 7--- 9 10-- 11, 7 8 10 12---
