// Raids as the first release played them, for game_record.tests. They were picked from random ones
// to reach each rule, including rare ones such as a cat that loses its crumb to another.
// map | patrols, each as x, y and beats | plan | outcome, its turn and a digest of the replay
#......H ...#...n .#n.n... .n.n.... #n..C#.. #...##.. #....#.. .......n | 2 7 look_west west north south look_north look_north north south east look_north, 7 6 west east, 6 5 east west | crumb west west south north south wait wait wait east north east wait wait crumb wait wait wait wait west wait wait south west wait north east west wait south east south east west crumb west east south wait south | gave_up 40 f65e8e55aabb
#......H ...#...n .#n.n... .n.n.... #n..C#.. #...##.. #....#.. .......n | 2 7 look_west west north south look_north look_north north south east look_north, 7 6 west east, 6 5 east west | south south south west west west south north north north north east east east | escaped 14 71c6fd68277b
..n#..n. ..n..#.. #....#.. ..#.#... H#...C.# .#.#.... n#.#.... ......n. | 3 7 look_north look_west look_east look_north | wait wait wait south north wait north crumb wait wait wait wait east wait west wait wait wait wait wait wait wait wait south wait wait wait north wait crumb south wait north east north wait wait wait wait south | gave_up 40 cfc6aa600b9b
..n#..n. ..n..#.. #....#.. ..#.#... H#...C.# .#.#.... n#.#.... ......n. | 3 7 look_north look_west look_east look_north | north east north east east south south east east west west north north west west south west south | escaped 18 d125b64f6f69
......C. ..#..#n. ...#...# ........ ......n# n......# ........ .##...#H | 2 6 look_north look_west look_west look_west look_east look_north | wait wait wait north south wait wait north south wait wait wait north wait west wait north crumb west east wait crumb west north wait west west south east wait south south wait east west east wait wait wait wait | gave_up 40 8bf3d74b905c
......C. ..#..#n. ...#...# ........ ......n# n......# ........ .##...#H | 2 6 look_north look_west look_west look_west look_east look_north | north west north north north north north north south south south south south south east south | escaped 16 4aaeffef2d73
...#.... ...n.... C.....n. .#...n.. ##...##. ........ ##...#.# .n.H.... | 6 3 look_north look_south, 7 5 look_west west look_north east look_east look_east look_east look_north west look_south east look_east, 4 4 west south north look_north look_north south north east | wait north south | spotted 2 c4571984f83e
...#.... ...n.... C.....n. .#...n.. ##...##. ........ ##...#.# .n.H.... | 6 3 look_north look_south, 7 5 look_west west look_north east look_east look_east look_east look_north west look_south east look_east, 4 4 west south north look_north look_north south north east | wait wait north north west north north north west west east east south south south east south south | escaped 18 3bf0143b1637
........ ........ ........ .....C.. ........ ........ H....... ........ | 2 1 look_west look_east west look_west look_west east look_west look_west | south wait north wait crumb wait north south east wait south east west wait wait wait wait north south wait crumb wait wait north west wait south north east west wait south wait north wait wait wait north wait north | gave_up 40 9c9fb7c975b9
........ ........ ........ .....C.. ........ ........ H....... ........ | 2 1 look_west look_east west look_west look_west east look_west look_west | north north north east east east east east south south south west west west west west | escaped 16 403cc56f2131
.#...... ........ ........ ........ ........ ..#C.... ........ ..#H.... | 0 5 east look_south look_north west north look_east look_west south east look_south look_south west | north west west west wait south north east south west east wait | spotted 11 5a35f4c99538
.#...... ........ ........ ........ ........ ..#C.... ........ ..#H.... | 0 5 east look_south look_north west north look_east look_west south east look_south look_south west | north north south south | escaped 4 d6370949b412
......H. ........ ........ C....... ...n.... .n...... ..#..#.. ........ | 0 2 south north, 4 6 south look_south north south north south look_west north | wait west wait east wait wait east wait wait wait wait west wait west wait crumb wait west east crumb south east wait wait south east south west east west north crumb south west wait west west north north wait | gave_up 40 35a90c11c4b9
......H. ........ ........ C....... ...n.... .n...... ..#..#.. ........ | 0 2 south north, 4 6 south look_south north south north south look_west north | wait south south south west west west west west west east north north north east east east east east | escaped 19 04f93b5cda53
.......n .......# ........ .....#C. .#.#.#n. ..n....# .n....#. ....n..H | 0 0 look_west south look_south look_west look_north look_west north look_south | wait wait wait west wait west west wait north west south east wait wait north south wait west east east wait wait wait west west east wait west wait north west west east wait north north north west west wait | spotted 40 8ed4dd8aa93e
.......n .......# ........ .....#C. .#.#.#n. ..n....# .n....#. ....n..H | 0 0 look_west south look_south look_west look_north look_west north look_south | west west north north east north north south south west south south east east | escaped 14 7e11f4128c4d
.#..H... n....... ...n...# ..C..#.. ......n# #.#..... ........ ........ | 4 7 look_south north look_east east look_east look_north look_west look_north west look_north south look_west, 4 6 look_east south north look_west | wait west east wait wait wait wait west wait west wait east east west west crumb east wait crumb wait south west crumb east north wait west south south south south wait wait east wait north west north north south | gave_up 40 476ce7f34794
.#..H... n....... ...n...# ..C..#.. ......n# #.#..... ........ ........ | 4 7 look_south north look_east east look_east look_north look_west look_north west look_north south look_west, 4 6 look_east south north look_west | south west south south west north north north east east | escaped 10 815a26fef8f4
Hn...... ....#... .....n.. .C...... ........ ........ ........ ........ | 5 6 look_north look_west north look_east west look_east look_north east look_east south look_north look_west, 4 0 west look_north south south look_east look_east north north look_east east | wait wait east west east west wait wait east south east wait wait north wait east west wait west crumb west wait east wait west wait wait wait east wait south west wait wait wait south wait wait north east | gave_up 40 19193df0e219
Hn...... ....#... .....n.. .C...... ........ ........ ........ ........ | 5 6 look_north look_west north look_east west look_east look_north east look_east south look_north look_west, 4 0 west look_north south south look_east look_east north north look_east east | east south south south north north north west | escaped 8 6ff93d3a3126
.....H.. ........ .....C.. ...#.... ...n..#. ........ ........ ........ | 1 3 west north north look_west look_west south south east | wait south south wait east wait south north east wait south west north south wait wait wait wait east north west east north crumb wait south wait north wait wait west west north east | escaped 33 6d33c8319adf
.....H.. ........ .....C.. ...#.... ...n..#. ........ ........ ........ | 1 3 west north north look_west look_west south south east | south south north north | escaped 4 dc44bf94990c
..#.n..# nn...n.# ........ n.n....C .....n.# .....#n. n#..#.nH .......# | 7 5 look_east look_north | wait wait wait west south west north wait wait wait wait wait wait wait wait east south wait wait crumb north crumb wait wait east wait wait west south wait wait north south wait north west wait wait south north | gave_up 40 07dabff173f3
..#.n..# nn...n.# ........ n.n....C .....n.# .....#n. n#..#.nH .......# | 7 5 look_east look_north | west north north north east west south south south east | escaped 10 e6cbb467fea5
......nH .C..n... ..#....n ........ .#...... ..#..#.. ........ #.##.... | 1 1 look_north look_north east west look_north look_south, 4 4 look_south look_east look_west north south look_east look_south look_west | wait wait west wait east crumb south south south wait south west north north wait west east wait east north wait north wait wait wait wait west west east east wait wait south west north wait south crumb wait crumb | gave_up 40 a4bb8feb3ee1
..##.#C. ......#. .....##. .nn..... ..#....# ........ .......n .#H#..#. | 4 0 south west east north, 0 1 look_east look_south look_west look_south, 4 1 look_west look_south look_south look_north west east look_south look_east look_west look_east | wait wait north east wait north wait north wait east south west north wait east east north wait south south east wait south west south west east north south wait north wait east west west wait wait west | spotted 37 b9d75ce57088
....H... ........ ........ ........ C....... ........ ........ ........ | 5 1 look_north look_north look_west look_east west east look_north look_west look_south look_south, 3 4 west east | south south wait west wait south south north south south wait south west wait north west east east east crumb west south wait east crumb west south east wait wait west wait east wait west west north east wait west | gave_up 40 6317ff3dc12d
....n#.. n.....n. #...#..# ......#. ....##.. ...#.... ....C... H....n.. | 1 3 east look_east east look_south look_south west east look_south look_south west look_west west | wait wait wait east wait north east wait west north north south north north west wait wait south south north wait south wait crumb north wait east north south west wait wait crumb east east west north south east north | gave_up 40 6bdd56f9ce28
........ ........ ........ ........ ........ ........ ..C..... ....H... | 2 7 look_north look_east | wait wait north wait west west east north north east wait wait west west west crumb south south south east west | pounced 20 b18ca339292a
.......H ........ ........ .....C.. ........ ........ ........ ........ | 7 7 north north north look_west west east look_east south south south, 3 5 west look_south look_south west look_south south north look_north east look_west look_east east, 2 2 look_north south north look_east | west east wait west wait east west crumb south south west south north crumb south wait west wait north wait west east south west crumb wait wait north south wait east west west wait east north south west east south | gave_up 40 69cee81d4178
.#...... ...C.... H....... ........ ........ ........ ........ ........ | 6 6 north look_north look_south look_east east west east west look_east look_north look_west south | wait east west wait east north south east south wait south west west south north north east south crumb west crumb east wait west south crumb wait wait wait north wait north wait wait wait wait north wait wait east | gave_up 40 bb810a6f1aca
........ nn..n#.H .#...... n....#.. .#...... ..C..#.. .....#.. n...##.. | 6 1 look_east look_south look_north look_north north south look_north look_south look_south look_south | wait wait wait wait north wait wait crumb wait wait west wait east south west east crumb south wait wait wait crumb wait south wait south wait wait wait north north south wait south wait north wait wait wait wait | gave_up 40 255ccdcb1c69
........ ........ .....#.. ........ C.#...#. #....... ........ .H...... | 6 1 look_north south north look_east, 1 5 look_north look_west south north look_west look_south | west north wait wait wait wait wait east south crumb east north west crumb south west wait wait north wait wait wait wait south wait wait wait wait wait wait wait north south north south wait wait wait east wait | gave_up 40 64905db5f435
........ ........ .......H ...#.... ..#..... ........ .....n.. .....Cn. | 5 3 look_east east look_south look_east west look_north, 7 1 north south, 2 1 east west look_west north east look_west look_east west south look_east east west | west wait wait wait west west east wait west west east west wait wait north wait crumb south north east wait south crumb south north wait north south crumb wait south wait wait south wait north wait north west wait | gave_up 40 dc948b7a4f3d
..##..#. .#...... ..n#.... ........ ........ #....... ##.#n... .....HC. | 7 1 look_east look_south | east north wait crumb east west wait wait east west south wait west crumb | escaped 13 08ed4fa076af
#....... ......n. ..C..... .n.....# .n...... ..n..... H....... ........ | 6 4 look_south west look_north west north look_south look_north south east look_south east look_south, 7 4 look_west look_south | east crumb east north crumb north south wait east south north wait south east south east north wait north south crumb west south wait wait west east wait wait east north south wait west wait wait east north wait east | gave_up 40 52011fb3fb98
......#. ....#... ........ ...##... ........ .......C ........ H....... | 1 1 south look_north look_south look_north look_south north, 5 1 look_west look_south, 0 5 north south look_east north south look_north north south | wait wait north north wait wait | pounced 5 01f905328c95
.n.#H..# ..n#.... ...#.##. ..###... .n.n.... ......#. .#..#.## .......C | 4 2 look_north look_west north south north south look_south look_south | wait east wait wait east wait west south east wait west west east west wait crumb north wait east wait east wait wait crumb west east wait west wait crumb south wait east north south wait west wait west east | gave_up 40 792fb62b1378
.....#H. .....#.. .n....C. .#n..#.. .#...... ..n#.... ....#.#. n.....#. | 0 6 look_south east look_west look_west west look_east | wait wait wait wait east wait wait south west wait wait north wait south north south south crumb east wait west crumb west east east north crumb west south east north west north wait | escaped 33 bb9f85b63bc1
........ ........ ........ #....... .C...... H....... ........ ........ | 3 6 look_north south west look_east look_east east north look_south | south wait north north wait south wait wait crumb south wait wait south crumb wait wait wait wait north wait wait crumb wait wait east wait wait east north north north south south east wait east wait south east north | gave_up 40 6232837d7fb1
.#....n# #n...n.. ....#... n...#... ........ .n.#.C.. n..n.... ...H.... | 4 6 look_west east west look_east | wait wait wait wait crumb wait north south wait west wait west north north crumb west crumb east wait west north south north wait north wait south south wait north wait south north east wait wait east south south wait | gave_up 40 260b6609d21c
......H. ........ .......C ........ ........ ........ ........ ........ | 6 6 look_south north south north south north south look_north, 2 4 look_west east west look_south | wait east west west east wait east wait west east wait south crumb south crumb crumb wait wait north south wait wait north wait west west east east west north east | escaped 30 f1c803fc70d3
..Cn..## ........ .....#.n n#..n.#. ........ ........ ........ ..H....# | 1 7 look_west north east east west west south look_west | wait west wait wait wait west north crumb north wait east north south crumb wait north wait crumb east south south east east west north east east south wait south wait north south wait wait east wait north south north | gave_up 40 591c37fe3780
........ ..#...n. ......n. ........ C....... ....#... n..#.#n. ..n..H.. | 5 1 south look_west west look_west look_north east look_north north, 7 5 west look_south look_south east, 6 4 look_south look_south look_north west south look_west look_west north east look_south look_south look_north | wait west east wait east wait north wait wait east wait wait south west wait north wait east south wait west north wait north south east south wait wait north crumb wait north south wait wait north north north crumb | gave_up 40 6320f50b5bb9
C..H.... ....#n#. ....n... .#.#.... ..##n#.. ..#..... .n.....# .n.....# | 5 6 west look_south look_east look_south look_north look_north look_north look_west look_west look_west look_east east, 7 3 look_north look_east look_north look_east look_west look_west | wait wait east east south wait south south crumb north wait east east south crumb south south wait wait north south wait wait wait wait west wait wait west south east wait wait south west wait east west west east | gave_up 40 ee856256ae26
#...H... ........ .C..#... ........ .......# ........ ........ #.....#. | 2 2 look_south north north east west east west south south look_south, 6 1 east look_south south look_east look_north north look_west west | wait west wait south south crumb wait wait west south | pounced 9 341ecc50b1a3
......n. ..##.... ..C..#.. ........ H...#... ....#n#. ..#..... #....... | 1 3 look_south west look_east look_south east look_south | south east crumb south north west crumb wait wait east south | pounced 10 55597a31873c
.....Hn. .....n.. .#n..... ####.#nn .n..n..n ........ ...#.##. C....#.. | 3 1 look_west north south north south look_north | south east east wait wait wait wait north wait west wait wait wait wait east south west wait west north east west wait west west south east | pounced 26 f5cdc374ecba
.#..nn.. ....#... H....... ........ ........ ......#. ....C... ........ | 0 7 east west, 2 6 look_east south west look_south look_north east north look_north | wait east south east east west west south west north wait south wait east north north wait north south wait west east crumb wait north west north wait wait wait wait wait wait south wait east wait south wait east | gave_up 40 ce244fcb6c1f
.......# .......# H.#..... .......# ....n... ........ .n.C.... ........ | 0 4 east south look_south look_north east north south west look_west look_east north west, 2 0 west south south north north east, 1 5 look_east north south look_north | south north south wait north north south wait north wait wait north south south south wait north wait wait wait north north crumb wait south crumb wait crumb east west south north east west | pounced 33 405c4686cccc
n..#..n. .n...#.. ........ ..n..#.. ........ C...nn#. .......n H....n.. | 2 5 look_south east north look_south look_west look_north look_west look_south look_south south west look_east | wait wait north wait north crumb east south north east south west west south wait | escaped 14 63e4f3b76ebe
.....H.C .......# ........ ..#..... ..#..... ........ ..#..... .....n.. | 3 2 east look_north south north look_south west, 1 4 look_east look_north look_north look_south north look_south look_south south look_south look_north look_north look_north | wait wait east west wait east east west wait south south crumb north north wait south west north east | escaped 18 5ea3a350358b
...H.... ........ ........ .C..#... .....n.. ......#. .#....## ........ | 7 7 look_south look_west, 0 5 look_south look_east look_north look_north look_south look_east, 4 1 look_west look_east south look_west west east look_east north look_north look_south | west wait south west north wait west crumb east wait wait east west east wait wait wait crumb west west wait crumb wait south | spotted 23 821f275edf4f
...H.... ....C... .n#..n.. ........ ....#... ...#n.#. ....#... .##..... | 5 0 south north | wait crumb west east crumb wait east wait east wait crumb | pounced 10 e00719b6366d
.......H ..C..... ........ ........ ........ ........ ........ ....#... | 7 1 look_south look_south look_west look_east look_north look_north look_south look_east look_north look_south | wait west wait east west west east south wait south wait south north north west crumb east west east crumb north east wait wait south wait wait wait north wait west west west south east west south west south south | gave_up 40 4580d870c61a
........ n....... ......#. ........ ....n#.. ......n. H.....#. ...#n..C | 3 1 look_north look_north look_north look_north look_west south north look_north look_east look_north look_east look_west, 2 7 look_east look_north north look_south south west east north look_north south look_north look_east, 0 2 look_west look_south look_south look_east look_north look_west | wait wait south north east east north east south west east west west north north west south crumb wait south east east east west west wait wait south west wait wait | spotted 30 a6510b3b2c6c
.......C ........ ........ ........ .....#.. ........ ........ H....... | 5 7 west look_north look_east look_west look_west east, 5 7 look_south look_south east look_east look_south look_south look_east west look_east look_east | wait east east north east east north west south east crumb west north north north east west east north east north west east north wait wait wait wait east east wait west wait wait east wait wait crumb wait wait | gave_up 40 e218cb2206a8
...n.... n..n#n.. H.....#. .#..C#.. .#...... ....##.# ....#... .#...... | 4 0 east west | south wait north east north south wait west wait south crumb wait south wait wait south south north wait wait wait east east north wait north east east north wait south wait north wait west west west wait wait west | escaped 40 5ac40c67f369
....H... ........ ........ ........ n#...... ..C..#.. .n.....# ..#...nn | 4 3 look_east west north look_north look_south south east look_west | wait south south south crumb wait south east north east south west north east north east wait wait wait wait west west south east east south north north crumb north south north wait west west wait east crumb west north | gave_up 40 5b906977a07e
.#...H.. .#...... .....C.. ........ ........ n....... ...#...n n....... | 2 7 look_north look_north north look_east look_south south north look_north look_west south look_south look_west | east wait wait wait west wait west south west west south crumb east east west north south south west crumb east wait wait north wait east wait south south north east wait wait east north wait crumb east north south | gave_up 40 58e656011c25
.......# ......#. H....... ........ ........ #.....#. ..C.#... ........ | 2 2 look_south south south west look_north west east look_north east north north look_west, 3 0 south north | south east north south west wait south wait wait north wait east crumb south north north west wait east north wait north wait wait east crumb west wait wait west wait south wait wait north wait crumb east east wait | gave_up 40 baa1334111a1
....n... H...C... ........ n.....#. ....#... .....#.. ......#. #.#....n | 6 2 look_east look_east north look_north look_west look_east look_north look_east look_north south look_south look_west, 5 1 look_west look_east look_west east look_east look_east look_east look_south west look_south look_west look_south, 5 3 look_north look_west look_east look_east | north wait wait east west south wait wait south wait east north south wait west east crumb west crumb south wait north wait north north east wait wait wait south crumb east north west wait east wait south east east | gave_up 40 f68396750ddf
.#.#.C.. ...#nn.. ..#.#... ........ ...#.... H#..n##. .......# .n..#... | 6 4 look_west north south look_north, 1 2 west look_south look_west east, 7 0 look_south west east look_south | wait wait wait crumb south south north wait north wait wait wait north east wait north east wait south south north wait wait south north north wait east east east south wait north wait north north east east south wait | spotted 40 a40699e2bdfa
..C..... ........ ........ ........ .......H ........ ........ ........ | 0 1 look_east look_east look_north look_east look_south look_north, 5 3 north south north south | wait south north wait north west west east east north south wait wait south wait crumb north west west west south west east north north east west east south south | pounced 29 dab0dae17f35
.#...... .......# #n#....# .....#.. ......## ......#. .n.#.#.. #HC...n. | 6 0 look_south east west look_west | wait north north south south north wait east north wait wait south wait west north wait east east wait north crumb wait north east west south east west wait west south wait south south wait crumb wait wait wait west | escaped 40 19dbe50a1f41
........ .#...... ...n.... ........ H....... .......n ........ C....... | 4 6 look_west look_south, 5 5 look_east look_west | north east west wait crumb wait wait south north east east crumb crumb west east east east east north south west wait west west south east east west west east south south north north wait east south north east south | pounced 40 9c0c4d115d3c
.....#.. ..#..... #..#...# ..#..... ...#.#.. ....#... H....... .....C.. | 0 7 look_east look_north, 7 1 look_east look_north, 1 5 look_east look_north look_south look_west look_north look_north | east west north south north wait wait north south south east west north north wait crumb south wait south east west wait east wait wait crumb east north south wait wait south north west east wait north wait wait west | pounced 40 278527ac1dbb
....H... ........ .C...... ........ ........ ........ ........ ........ | 2 2 look_north east look_west north east look_south look_west west south look_east west look_west, 4 5 look_west look_east north south look_south look_west, 6 2 look_north south look_south look_west west look_north look_south east look_east look_east north look_west | wait south east east north wait wait wait wait east wait wait wait west east wait wait west wait wait west west east west east wait south east south wait west east crumb north west west east east wait west | gave_up 40 17b75288af7d
......#. ....#..H ........ ........ ........ .nn..#C# .#...... ........ | 6 1 look_south south south west west east east north north look_south, 1 3 south look_south look_north east look_east north south look_north west look_north look_north north, 3 0 look_north east look_north look_west west look_south | wait south west crumb wait west east east wait wait wait wait wait north west wait west wait east wait west wait wait north south south wait west wait wait wait wait west north wait west east wait south west | gave_up 40 7f17f1c4f138
........ ........ ........ ........ ........ ........ ..C..... H....... | 1 3 west east west east, 6 3 north look_west look_south look_west east south north west look_west look_east look_south south, 4 6 north west look_south south south look_east look_west north north look_south east south | wait wait north crumb south wait wait east wait wait wait wait crumb east wait west north east wait wait south wait crumb east north wait west west wait south north east east west south west wait wait wait wait | gave_up 40 7e5e9ea5380e
.#n..... ........ ........ .#...... ...C#... ........ .......H ........ | 4 6 east look_north look_west look_south west east look_south look_south look_west west, 5 4 look_south north look_east north south look_east south look_east | north west south north south north north north south east west north wait north north south west east west east north east north wait wait south south west west north crumb west crumb west west north wait wait south north | gave_up 40 a90dbf507a69
.C...... ........ .......H .#..#... ........ ........ .#...... ........ | 4 1 south north north look_east look_west look_south look_west look_west look_west south south north | west wait wait east west west west wait west west west east east north north south east west east crumb south east west west north east east south wait east north north wait east wait south south west north wait | gave_up 40 42c8d3a28e68
........ ........ ........ ........ ........ H....... ........ .....C.. | 3 6 look_east look_east north look_north west east look_west south look_south look_south, 1 6 look_south look_south west look_east look_west look_north look_north east look_east look_west | crumb south south wait wait wait east wait wait east north south east east west east west west west east north wait west south crumb north crumb south wait west wait north south north south wait wait north wait south | gave_up 40 d340ddf497c0
........ ........ ........ H....... ........ ........ ..C..... ........ | 2 5 look_north look_north east look_north look_north west look_north look_north, 1 4 look_south look_south east look_west north south north south look_west west look_north look_north | crumb wait wait north south wait north wait east north east crumb south south east east west crumb wait south north east south west east west north north south east south east south wait east west east north north south | gave_up 40 e6d21ded4dc1
...nH.#. ...C...n .....#.. .#....#. n.n..#.. ........ .....#.. #....#.. | 2 2 north look_south look_east look_north look_south south north look_west look_west look_north look_west south, 4 7 look_north look_west | east wait west wait wait west wait south crumb crumb south east west north south west west north crumb north east east east wait | escaped 23 38004f8479c0
........ ........ .......# ..n...#. ......#. #....... .......# ....C..H | 3 7 look_north west west north look_south south north look_east south east east look_west | wait wait wait wait wait wait wait west wait north wait wait north wait south wait west south west crumb west north wait south crumb wait east east | pounced 27 805da1cfefd7
..H..... ........ ........ ....C... ........ ........ ........ ........ | 3 3 look_west look_north east look_south look_west look_east look_north west look_south look_east, 1 1 look_west look_north west east look_west look_west | wait crumb east east wait wait east crumb wait west wait wait wait south crumb south east wait wait south west wait east wait south wait east south north west east east west south south wait south wait wait east | gave_up 40 af088bde0990
#....... .n....#. .....nn. ..#..... ........ ....#.#n H...C... ##..##.. | 1 5 look_west west look_west look_west look_west look_east east look_south | wait east wait wait wait wait wait west wait east east west north north crumb north wait south south north south south crumb east south north south wait wait wait wait wait north east east wait east north south north | gave_up 40 06cd38283c7a
