.............122221.............
..........2468####8642..........
........147##########741........
.......158##86433468##851.......
.......48##741....147##84.......
......15###51......15###51......
......15###51......15###51......
.......48##741....147##84.......
.......158##86433468##851.......
........147##########741........
..........2468####8642..........
.............122221.............
