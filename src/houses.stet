// The houses, in the order that they're played.
import ./plan { Plan }

pub table House | title: Str     | drawing: Str {
  bungalow      | "The Bungalow" | bungalow_drawing
}

pub fn House.plan(self) -> Plan { Plan.parse(@drawing) }

const bungalow_drawing = """
              #############################
              #kkkkkkkkk:sssssssss#bbbbbbb#
              #kkkkkkkkk:sssssssss#bbbbbbb#
              #kkkkkkkkk:sssssssss#bbbbbbb#
              #kkkkkkkkk:sssssssss#bbbbbbb#
              #kkkkkkkkk:sssssssss#bbbbbbb#
    #############:###########:::###bbbbbbb#
    #.............................:bbbbbbb#
    #.............................:bbbbbbb#
    #....>........................:bbbbbbb#
    #.............................#########
    #.............................:nnnnnnn#
    #################:###:::::#####nnnnnnn#
        #lllllllllllll#ddddddddd#nnnnnnnnn#
        #lllllllllllll#ddddddddd#nnnnnnnnn#
        #lllllllllllll:ddddddddd#nnnnnnnnn#
        #lllllllllllll:ddddddddd#nnnnnnnnn#
        #lllllllllllll:ddddddddd#nnnnnnnnn#
        ###################################
    """
