; Holes 2 and 5, and no hole 7
######
#>>
#>>
########      ###2222###
     ###      ###2222###
     ###      ###2222###
     #.................#
     #.................#
     #.................#
     #.................#
     ############5555###
     ############5555###
