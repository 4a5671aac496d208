; An ocarina with its finger hole covered. The jet blows out of a windway and across the mouth.
   #########
   #>>
   #>>
   ##########      ####
       ######      ##########
   ##########      #############
 ####.........................####
###.............................###
##...............................##
###.............................###
 #####.......................#####
    ###########################
