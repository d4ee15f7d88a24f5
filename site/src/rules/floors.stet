// The twelve floors of the house, from the bottom up. Plan.read explains the drawings.
import ./hallway { Plan }
import ./job { Job }

// `remark` is what a mover says on arriving.
pub data Floor { remark: Text, drawing: Text }

pub type Number = Int where 1 <= it <= count

pub const count = 12

pub fn get(number: Number) -> read Floor { floors[number - 1] }

// The floors get no more trust than any other plan, and are solved afresh each time.
pub fn Floor.job(self) -> Job? { Job.check(@plan()) }

pub fn Floor.plan(self) -> Plan { Plan.read(@drawing) }

const floors: List<Floor> = [
  Floor {
    remark: "This BENCH has to go up those stairs. Drag it along the hall, or use the arrows.",
    drawing: """
      ########=##
      ########=##
      ########=##
      ########=##
      ########=.o
      o..o####...
      .BENCH.....
      ######.....
      ######o...o
      """,
  },
  Floor {
    remark: "Swing one end, slide along, then swing the other.",
    drawing: """
      #....#####
      #....=====
      #.o..#####
      .....#####
      ........##
      ...CLOCK##
      ........##
      o...o#####
      """,
  },
  Floor {
    remark: "Sometimes the change you want is two words away. Press Measure up to see which hinges we need.",
    drawing: """
      .C.######
      .R.######
      .A.######
      .T.######
      .E.######
      .S.======
      ...######
      o..######
      """,
  },
  Floor {
    remark: "We can lift an end over furniture, but we can't put it down there.",
    drawing: """
      ....o#####
      .......###
      .oLAMPS###
      .....#####
      .....#####
      #....#####
      #....=====
      #o..o#####
      """,
  },
  Floor {
    remark: "Seven letters. Who owns this much bedding?",
    drawing: """
      ####....#######
      ####....=======
      ####....#######
      ####....#######
      ####....#######
      .....o..#######
      BEDDING.#######
      ........#######
      """,
  },
  Floor {
    remark: "Three corners, and mind the paintwork.",
    drawing: """
      ######o...o###
      ######.......o
      ######......P.
      ######......L.
      ######o.....A.
      #######...##N#
      =======...##T#
      #######...##E#
      #######...##R#
      """,
  },
  Floor {
    remark: "The hinges that get us round the first corner may be no use at the second.",
    drawing: """
      #####.o..####
      =====....####
      #####..o.####
      #####....####
      ######..#####
      ######...####
      ######..BOOKS
      ######......o
      """,
  },
  Floor {
    remark: "Careful. These were somebody's grandmother's.",
    drawing: """
      #....######
      #..PLATES##
      #..o.....##
      #....######
      o....######
      .....======
      ....o######
      """,
  },
  Floor {
    remark: "You can always change it back into a word that we've already carried.",
    drawing: """
      ######o........
      ######...o.....
      ######......oB.
      ######.o..#..O.
      ######..####.X.
      #####....###.E.
      =====....###.S.
      #####....######
      #####....######
      """,
  },
  Floor {
    remark: "It's light, at least. It just doesn't go anywhere.",
    drawing: """
      #######o...###
      #######.......
      #######.......
      #######.....Bo
      #######...##A.
      ######...oo#S.
      ======.....#K.
      ######.....#E.
      ############T.
      """,
  },
  Floor {
    remark: "Plenty of vowels, and all in the wrong places.",
    drawing: """
      .H.#....######
      .E.#....======
      .A.#....######
      .T.###.#######
      .E......######
      .R......######
      ....#...######
      ...o#...######
      """,
  },
  Floor {
    remark: "Top floor. Of course it's the ladder.",
    drawing: """
      ##########=#
      ###....###=#
      .......###=#
      oL.....###=#
      .A.....###=#
      .D#....###=#
      .D##..##.o..
      .E##o.......
      .R##o.......
      ####........
      """,
  },
]
