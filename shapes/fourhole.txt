; An ocarina with four finger holes. Play them all with --chart.
   #########
   #>>
   #>>
   ##########      ###1111##22222#
       ######      ###1111##22222##
   ##########      ###1111##22222###
 ####.............................####
###.................................###
##...................................##
###.................................###
 #####...........................#####
    #####33333########444444#######
       ##33333########444444###
