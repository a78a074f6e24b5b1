# A small county. The main roads are doubled, 7 to 4 is one-way, and the depots are at 1 and 9.
#
#   7 ------ 8 ------ 9
#   v        ‖        |
#   4 ====== 5 ====== 6 ------ 10
#   |        ‖        |
#   1 ------ 2 ------ 3

junction 1 0 0
junction 2 2000 0
junction 3 4000 0
junction 4 0 1500
junction 5 2000 1500
junction 6 4000 1500
junction 7 0 3000
junction 8 2000 3000
junction 9 4000 3000
junction 10 6000 1700

depot 1
depot 9

road 4 5 main 2000
road 5 6 main 2000
road 2 5 main 1500
road 5 8 main 1500
road 1 2 secondary 2100
road 1 4 secondary 1500
road 6 9 secondary 1500
road 8 9 secondary 2000
road 2 3 local 2300
road 3 6 local 1600
road 7 8 local 2000
road 6 10 local 2600
oneway 7 4 local 1500
