######
#>>
#>>
######........#
     #........#
     #........#
     #........#
     #........#
     #........#
     #........#
     #........#
     #........#
     #........#
     #........#
     #........#
     #........#
     #........#
     #        #
     #        #
     #        #
     #        #
     #        #
     #        #
     ##########
