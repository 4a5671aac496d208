; A bottle, whose long neck holds a heavy plug of air.
######
#>>
#>>
########      ##
      ##      ##
      ##      ##
      ##      ##
    ####      ####
  ###............###
 ##................##
 ##................##
 ##................##
 ##................##
 ##................##
 ##................##
 ####################
