time,gate,booth,bay,empty
06:00,48210,7305,912,yes
06:10,48230,7315,921,
06:20,48248,7325,931,
06:30,48254,7334,941,
06:40,48256,7345,948,
06:50,48258,7352,952,
07:00,48260,7354,957,
07:10,48262,7356,964,yes
