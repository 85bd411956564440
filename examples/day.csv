time,gate,booth,bay,empty
2027-01-05 05:00,48210,7305,912,yes
2027-01-05 05:05,48210,7305,912,
2027-01-05 05:10,48211,7306,913,
2027-01-05 05:15,48211,7306,913,
2027-01-05 05:20,48212,7307,914,
2027-01-05 05:25,48214,7308,914,
2027-01-05 05:30,48215,7310,917,
2027-01-05 05:35,48217,7312,918,
2027-01-05 05:40,48218,7313,920,
2027-01-05 05:45,48221,7316,922,
2027-01-05 05:50,48222,7317,924,
2027-01-05 05:55,48224,7319,926,
2027-01-05 06:00,48225,7320,926,
2027-01-05 06:05,48229,7322,928,
2027-01-05 06:10,48230,7325,932,
2027-01-05 06:15,48232,7327,934,
2027-01-05 06:20,48237,7331,937,
2027-01-05 06:25,48237,7332,939,
2027-01-05 06:30,48239,7333,940,
2027-01-05 06:35,48241,7336,944,
2027-01-05 06:40,48245,7339,946,
2027-01-05 06:45,48249,7342,949,
2027-01-05 06:50,48252,7345,952,
2027-01-05 06:55,48260,7349,957,
2027-01-05 07:00,48266,7353,961,
2027-01-05 07:05,48270,7357,965,
2027-01-05 07:10,48276,7362,969,
2027-01-05 07:15,48281,7365,973,
2027-01-05 07:20,48285,7370,977,
2027-01-05 07:25,48288,7374,981,
2027-01-05 07:30,48294,7378,985,
2027-01-05 07:35,48301,7382,989,
2027-01-05 07:40,48307,7386,993,
2027-01-05 07:45,48310,7391,998,
2027-01-05 07:50,48315,7395,1002,
2027-01-05 07:55,48322,7399,1006,
2027-01-05 08:00,48328,7403,1010,
2027-01-05 08:05,48332,7407,1014,
2027-01-05 08:10,48339,7411,1018,
2027-01-05 08:15,48346,7415,1022,
2027-01-05 08:20,48351,7419,1026,
2027-01-05 08:25,48358,7423,1030,
2027-01-05 08:30,48365,7427,1034,
2027-01-05 08:35,48371,7431,1038,
2027-01-05 08:40,48379,7435,1043,
2027-01-05 08:45,48382,7440,1047,
2027-01-05 08:50,48384,7442,1050,
2027-01-05 08:55,48387,7446,1054,
2027-01-05 09:00,48391,7450,1059,
2027-01-05 09:05,48395,7454,1062,
2027-01-05 09:10,48399,7458,1066,
2027-01-05 09:15,48402,7462,1070,
2027-01-05 09:20,48404,7466,1074,
2027-01-05 09:25,48407,7470,1078,
2027-01-05 09:30,48411,7474,1082,
2027-01-05 09:35,48415,7478,1086,
2027-01-05 09:40,48422,7482,1090,
2027-01-05 09:45,48424,7486,1094,
2027-01-05 09:50,48430,7490,1098,
2027-01-05 09:55,48434,7493,1102,
2027-01-05 10:00,48436,7497,1107,
2027-01-05 10:05,48438,7502,1111,
2027-01-05 10:10,8439,7505,1115,
2027-01-05 10:15,48441,7509,1119,
2027-01-05 10:20,48444,7514,1123,
2027-01-05 10:25,48445,7518,1127,
2027-01-05 10:30,48447,7521,1131,
2027-01-05 10:35,48448,7525,1134,
2027-01-05 10:40,48449,7530,1139,
2027-01-05 10:45,48451,7534,1143,
2027-01-05 10:50,48452,7538,1147,
2027-01-05 10:55,48455,7542,1151,
2027-01-05 11:00,48456,7546,1155,
2027-01-05 11:05,48457,7550,1160,
2027-01-05 11:10,48458,7551,1161,
2027-01-05 11:15,48461,7553,1162,
2027-01-05 11:20,48464,7556,1165,
2027-01-05 11:25,48465,7558,1167,
2027-01-05 11:30,48466,7559,1168,
2027-01-05 11:35,48467,7560,1170,
2027-01-05 11:40,48469,7561,1171,
2027-01-05 11:45,48469,7562,1172,yes
2027-01-05 11:50,48472,7564,1173,
2027-01-05 11:55,48473,7566,1175,
2027-01-05 12:00,48474,7567,1176,
2027-01-05 12:05,48478,7569,1178,
2027-01-05 12:10,48481,7573,1183,
2027-01-05 12:15,48483,7576,1185,
2027-01-05 12:20,48488,7579,1188,
2027-01-05 12:25,48490,7583,1192,
2027-01-05 12:30,48492,7584,1194,
2027-01-05 12:35,48495,7588,1197,
2027-01-05 12:40,48498,7591,1200,
2027-01-05 12:45,48503,7594,1203,
2027-01-05 12:50,48504,7597,1206,
2027-01-05 12:55,48509,7600,1209,
2027-01-05 13:00,48512,7603,1213,
2027-01-05 13:05,48514,7606,1215,
2027-01-05 13:10,48520,7610,1217,
2027-01-05 13:15,48522,7614,1219,
2027-01-05 13:20,48522,7615,1221,
2027-01-05 13:25,48527,7618,1223,
2027-01-05 13:30,48532,7622,1226,
2027-01-05 13:35,48535,7625,1228,
2027-01-05 13:40,48538,7629,1230,
2027-01-05 13:45,48540,7632,1232,
2027-01-05 13:50,48547,7636,1234,
2027-01-05 13:55,48552,7640,1236,
2027-01-05 14:00,48556,7644,1238,
2027-01-05 14:05,48559,7648,1240,
2027-01-05 14:10,48563,7652,1242,
2027-01-05 14:15,48566,7655,1244,
2027-01-05 14:20,48569,7659,1246,
2027-01-05 14:25,48571,7663,1248,
2027-01-05 14:30,48576,7666,1250,
2027-01-05 14:35,48580,7670,1254,
2027-01-05 14:40,48586,7674,1256,
2027-01-05 14:45,48591,7678,1259,
2027-01-05 14:50,48594,7682,1261,
2027-01-05 14:55,48594,7686,1263,
2027-01-05 15:00,48597,7689,1265,
2027-01-05 15:05,48602,7693,1267,
2027-01-05 15:10,48605,7697,1269,
2027-01-05 15:15,48608,7699,1271,
2027-01-05 15:20,48609,7702,1276,
2027-01-05 15:25,48611,7704,1281,
2027-01-05 15:30,48616,7707,1286,
2027-01-05 15:35,48619,7710,1292,
2027-01-05 15:40,48623,7714,1297,
2027-01-05 15:45,48627,7718,1302,
2027-01-05 15:50,48630,7722,1307,
2027-01-05 15:55,48633,7725,1312,
2027-01-05 16:00,48636,7728,1317,
2027-01-05 16:05,48639,7730,1323,
2027-01-05 16:10,48641,7734,1328,
2027-01-05 16:15,48646,7737,1334,
2027-01-05 16:20,48646,7739,1338,
2027-01-05 16:25,48650,7742,1343,
2027-01-05 16:30,48654,7746,1349,
2027-01-05 16:35,48656,7748,1353,
2027-01-05 16:40,48658,7750,1358,
2027-01-05 16:45,48660,7752,1363,
2027-01-05 16:50,48663,7754,1365,
2027-01-05 16:55,48666,7758,1368,
2027-01-05 17:00,48672,7763,1372,
2027-01-05 17:05,48673,7766,1376,
2027-01-05 17:10,48673,7766,1377,
2027-01-05 17:15,48676,7769,1379,
2027-01-05 17:20,48677,7770,1381,
2027-01-05 17:25,48679,7771,1381,
2027-01-05 17:30,48680,7773,1383,
2027-01-05 17:35,48681,7774,1385,
2027-01-05 17:40,48683,7775,1386,
2027-01-05 17:45,48684,7776,1387,
2027-01-05 17:50,48687,7780,1390,
2027-01-05 17:55,48689,7781,1392,
2027-01-05 18:00,48690,7783,1393,
2027-01-05 18:05,48692,7784,1395,
2027-01-05 18:10,48693,7786,1396,
2027-01-05 18:15,48696,7788,1398,
2027-01-05 18:20,48697,7790,1401,
2027-01-05 18:25,48699,7792,1402,
2027-01-05 18:30,48700,7793,1403,
2027-01-05 18:35,48701,7794,1405,
2027-01-05 18:40,48702,7794,1405,
2027-01-05 18:45,48702,7795,1406,
2027-01-05 18:50,48702,7795,1406,
2027-01-05 18:55,48702,7795,1406,
2027-01-05 19:00,48706,7798,1408,
2027-01-05 19:05,48708,7801,1412,
2027-01-05 19:10,48710,7802,1413,
2027-01-05 19:15,48710,7803,0,
2027-01-05 19:20,48711,7803,0,
2027-01-05 19:25,48712,7804,1,
2027-01-05 19:30,48713,7805,2,
2027-01-05 19:35,48714,7806,3,
2027-01-05 19:40,48714,7807,4,
2027-01-05 19:45,48715,7807,4,
2027-01-05 19:50,48715,7808,5,
2027-01-05 19:55,48716,7809,5,
2027-01-05 20:00,48716,7809,6,
2027-01-05 20:05,48716,7809,6,
2027-01-05 20:10,48716,7809,6,
2027-01-05 20:15,48717,7810,7,
2027-01-05 20:20,48717,7810,7,
2027-01-05 20:25,48717,7810,7,
2027-01-05 20:30,48717,7810,7,
2027-01-05 20:35,48717,7810,7,
2027-01-05 20:40,48717,7810,7,
2027-01-05 20:45,48717,7810,7,
2027-01-05 20:50,48717,7810,7,
2027-01-05 20:55,48717,7810,7,
2027-01-05 21:00,48717,7810,7,yes
