// The houses, in the order that they're played.
import ./furniture { Piece }
import ./plan { Plan }

// `spare` is how many steps the budget allows for each piece, beyond the best play.
pub table House | title: Str         | spare: Size | drawing: Str         | pieces: [Piece] {
  bungalow      | "The Bungalow"     | 6           | bungalow_drawing     | [:sofa, :desk, :carpet]
  cottage       | "Chimney Cottage"  | 5           | cottage_drawing      | [:sofa, :piano, :desk]
  railway_flat  | "The Railway Flat" | 4           | railway_flat_drawing | [:carpet, :piano, :sofa, :desk]
  courtyard     | "Courtyard House"  | 3           | courtyard_drawing    | [:giraffe, :sofa, :harp, :carpet]
  folly         | "The Folly"        | 2           | folly_drawing        | [:piano, :giraffe, :carpet, :desk, :harp]
}

pub fn House.plan(self) -> Plan { Plan.parse(@drawing) }

const bungalow_drawing = """
              #############################
              #kkkkkkkkk#sssssssss#bbbbbbb#
              #kkkkkkkkk#sssssssss#bbbbbbb#
              #kkkkkkkkk#sssssssss#bbbbbbb#
              #kkkkkkkkk#sssssssss#bbbbbbb#
              #kkkkkkkkk#sssssssss#bbbbbbb#
    #################:::#######:::#bbbbbbb#
    #.............................:bbbbbbb#
    #.............................:bbbbbbb#
    #....>........................:bbbbbbb#
    #.............................#########
    #.............................:nnnnnnn#
    ###############:#########:::###nnnnnnn#
          #lllllllllll#ddddddddddd#nnnnnnn#
          #lllllllllll#ddddddddddd#nnnnnnn#
          #lllllllllll:ddddddddddd#nnnnnnn#
          #lllllllllll:ddddddddddd#nnnnnnn#
          #lllllllllll:ddddddddddd#nnnnnnn#
          #################################
    """

const cottage_drawing = """
              #############################
              #kkkkkkkkk:ppppppp:bbbbbbbbb#
              #kkkkkkkkk:ppppppp:bbbbbbbbb#
              #kkkkkkkkk:ppppppp:bbbbbbbbb#
    ###########kkkkkkkkk#ppppppp#bbbbbbbbb#
    #.........#kkkkkkkkk#ppppppp#bbbbbbbbb#
    #.........###:#########:::###bbbbbbbbb#
    #..>........................:bbbbbbbbb#
    #...........................#bbbbbbbbb#
    #...........................#bbbbbbbbb#
    #...........###########.....###########
    #...........#%%%%%%%%%#.....:ttttttttt#
    #...........###########.....:ttttttttt#
    #...........................:ttttttttt#
    ###########:#...............#ttttttttt#
        #lllllll#...............#ttttttttt#
        #lllllll#########:::#####ttttttt###
        #lllllll:sssssssssssss#ttttttttt#%#
        #lllllll:sssssssssssss#############
        #lllllll:sssssssssssss#
        #######################
    """

const railway_flat_drawing = """
    #######################################
    #%%%%%#lllllll:ddddddddd#kkkkk#ccccccc#
    #%%%%%#lllllll#ddddddddd#kkkkk#ccccccc#
    #%%%%%#lllllll#ddddddddd:kkkkk:ccccccc#
    #%%%%%#lllllll#ddddddddd#kkkkk:ccccccc#
    #%%%%%#lllllll#ddddddddd#kkkkk:ccccccc#
    #######lllllll#ddddddddd#kkkkk#ccccccc#
    #.....#lllllll#ddddddddd#kkkkk#ccccccc#
    #.....###:::#########:::#:::###ccccccc#
    #.............................#ccccccc#
    #.............................###:#####
    #.............................:bbbbbbb#
    #...........###########.......:bbbbbbb#
    #...........#sssssssss:.......:bbbbbbb#
    #...........#sssssssss#.......#bbbbbbb#
    #....>......#sssssssss#.......#bbbbbbb#
    #...........#sssssssss#########bbbbbbb#
    #...........#sssssssss#%%%%%%%#bbbbbbb#
    #######################################
    """

const courtyard_drawing = """
            ###############################
            #mmmmmmmmm#ggggggggggg#bbbbbbb#
            #mmmmmmmmm#ggggggggggg#bbbbbbb#
            #mmmmmmmmm:ggggggggggg:bbbbbbb#
            #mmmmmmmmm:ggggggggggg:bbbbbbb#
            #mmmmmmmmm:ggggggggggg:bbbbbbb#
    #############:#######:#########bbbbbbb#
    #.............................:bbbbbbb#
    #...........#########.........:bbbbbbb#
    #...........#       #.........:bbbbbbb#
    #...........#       #.........###:#####
    #....>......#       #.........:ttttttt#
    #...........#########.........:ttttttt#
    #.............................:ttttttt#
    #.............................#ttttttt#
    #.............................#ttttttt#
    #######:#################:::###ttttttt#
          #kkkkkkkkkkk:ddddddddddd#ttttttt#
          #kkkkkkkkkkk:ddddddddddd#########
          #kkkkkkkkkkk:ddddddddddd#
          #########################
    """

const folly_drawing = """
    #######################################
    #ooooooooo#mmmmmmmmm#%%%#lllllllllllll#
    #ooooooooo#mmmmmmmmm#%%%#lllllllllllll#
    #ooooooooo:mmmmmmmmm#%%%#lllllllllllll#
    #ooooooooo:mmmmmmmmm#####lllllllllllll#
    #ooooooooo:mmmmmmmmm#...#lllllllllllll#
    #ooooooooo###:::#####...#####:#####:::#
    #ooooooooo#...................#ggggggg#
    #:::#######.......#####.......#ggggggg#
    #aaaaaaa:.........#%%%#.......#ggggggg#
    #aaaaaaa#.........#%%%#.......#ggggggg#
    #aaaaaaa#.........#%%%#.......#ggggggg#
    #aaaaaaa#.........#####.......#ggggggg#
    #aaaaaaa#.....................:ggggggg#
    #aaaaaaa#...........###############:::#
    #aaaaaaa#...........:wwwwwwwww#ccccccc#
    #########...........:wwwwwwwww#ccccccc#
    #%%%%%%%#....>......:wwwwwwwww:ccccccc#
    #%%%%%%%#...........#wwwwwwwww:ccccccc#
    #%%%%%%%#...........#wwwwwwwww:ccccccc#
    #######################################
    """
