; A pipe that's closed at one end. It holds about a quarter of a wavelength.
######
#>>
#>>
######        #
     #        #
     #        #
     #        #
     #        #
     #........#
     #........#
     #........#
     #........#
     #........#
     #........#
     ##########
