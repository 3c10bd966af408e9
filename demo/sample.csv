town,zone,date,imsak,subuh,terbit,dhuha,dzuhur,ashar,maghrib,isya
Jakarta,WIB,2026-12-31,04:08,04:18,05:38,06:07,11:59,15:26,18:13,19:28
Jakarta,WIB,2027-01-01,04:09,04:19,05:38,06:08,12:00,15:26,18:14,19:29
Jakarta,WIB,2027-01-02,04:09,04:19,05:39,06:08,12:00,15:27,18:14,19:29
Jayapura,WIT,2026-12-31,,04:09,05:28,,11:44,15:10,17:52,19:07
Jayapura,WIT,2027-01-01,,04:10,05:29,,11:44,15:11,17:53,19:07
