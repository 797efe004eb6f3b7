xxxxxxxxxxxxxxxxxxxxxx....xxxxxxxxxxxxxxxxxxxxxx
xxxxxxxxxxxxxxxxxxxxx......xxxxxxxxxxxxxxxxxxxxx
xxxxxxxxxxxxxxxxxxxx33333333xxxxxxxxxxxxxxxxxxxx
xxxxxxxxxxxxxxxxxxx3444444443xxxxxxxxxxxxxxxxxxx
xxxxxxxxxxxxxxxxxx444455554444xxxxxxxxxxxxxxxxxx
xxxxxxxxxxxxxxxxx44555555555544xxxxxxxxxxxxxxxxx
xxxxxxxxxxxxxxxx4555666666665554xxxxxxxxxxxxxxxx
xxxxxxxxxxxxxxx455666677776666554xxxxxxxxxxxxxxx
xxxxxxxxxxxxxx45566777777777766554xxxxxxxxxxxxxx
xxxxxxxxxxxxx4456677788888877766544xxxxxxxxxxxxx
xxxxxxxxxxxx3455677888####8887765543xxxxxxxxxxxx
xxxxxxxxxxx344566788########887665443xxxxxxxxxxx
xxxxxxxxxx334556778##########877655433xxxxxxxxxx
xxxxxxxxx.334566788##########887665433.xxxxxxxxx
xxxxxxxx..334566788##########887665433..xxxxxxxx
xxxxxxx...34456678############87665443...xxxxxxx
xxxxxx....334566788##########887665433....xxxxxx
xxxxx.....334566788##########887665433.....xxxxx
xxxx......334556778##########877655433......xxxx
xxx........344566788########887665443........xxx
xx.........33455677888####88877655433.........xx
x..........33445667778888887776654433..........x
............334556677777777776655433............
.............3445566667777666655443.............
.............3344555666666665554433.............
..............33444555555555544433..............
................3344445555444433................
.................33344444444333.................
...................3333333333...................
................................................
................................................
................................................
................................................
................................................
................................................
................................................
................................................
................................................
................................................
................................................
