; The same ocarina, with a finger lifted from a hole in its top.
   #########
   #>>
   #>>
   ##########      ####
       ######      #####     #
   ##########      #####     ###
 ####.........................####
###.............................###
##...............................##
###.............................###
 #####.......................#####
    ###########################
