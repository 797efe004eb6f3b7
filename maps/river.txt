...................123321.......
.................2456666532.....
...............2468######7531...
2............1358##########752..
641.........257#####8788####8642
#75321...12468###865444457####85
###764444568####6431...12357####
8####8878#####7531........1358##
47##########8631............2468
13578#####8642................35
..1356676542...................1
....123322......................
