; The ocarina's mouth on a smaller body.
#########
#>>
#>>
##########      ##
    ######      ####
   #######      #####
   ##..............###
   ##...............##
   ###.............###
     ###############
