// The nine valleys, in the order that they're played. levels.tests checks each one's targets.
// A link names one of these maps, so their spots and roads have to stay as they are.
import ./level { Level }
import ./pack { Goods }
import ./point { Point }
import ./valley { Place, Road, Valley }

pub const all: List<Level> = [
  lucky_slip,
  same_trick,
  out_to_dry,
  bit_of_both,
  heavy_salt,
  market_day,
  two_rivers,
  round_the_spring,
  grand_round,
]

const lucky_slip = Level {
  title: "The lucky slip",
  story: "The baker wants salt, but a full load is too heavy for either hill. What if Milo got it wet?",
  moral: "A ducking can lighten a load.",
  fewest_roads: 3,
  least_dissolved: 3,
  land: Valley {
    places: [
      Place { site: :stable, at: Point(110, 330) },
      Place { site: :salt_pans, at: Point(350, 300), offers: Goods { salt: 8 } },
      Place { site: :well, at: Point(610, 120) },
      Place { site: :olive_tree, at: Point(630, 480) },
      Place { site: :baker, at: Point(890, 300), wants: Goods { salt: 5 } },
    ],
    roads: [
      Road(0, 1, :lane),
      Road(1, 2, :lane),
      Road(1, 3, :ford(3)),
      Road(2, 4, :hill(6)),
      Road(3, 4, :hill(5)),
    ],
    rivers: [[Point(600, 290), Point(490, 390), Point(400, 500), Point(420, 680)]],
  },
}

const same_trick = Level {
  title: "The same trick twice",
  story: "Today the load is sponges, and Milo remembers how well the river worked last time.",
  moral: "What worked once may not work twice.",
  fewest_roads: 4,
  least_dissolved: 0,
  land: Valley {
    places: [
      Place { site: :stable, at: Point(100, 450) },
      Place { site: :diver, at: Point(320, 310), offers: Goods { sponges: 3 } },
      Place { site: :well, at: Point(610, 450) },
      Place { site: :windmill, at: Point(490, 110) },
      Place { site: :temple, at: Point(750, 110) },
      Place { site: :bathhouse, at: Point(890, 350), wants: Goods { sponges: 3 } },
    ],
    roads: [
      Road(0, 1, :lane),
      Road(1, 2, :ford(3)),
      Road(1, 3, :hill(3)),
      Road(2, 5, :hill(5)),
      Road(3, 4, :lane),
      Road(4, 5, :hill(4)),
    ],
    rivers: [[Point(590, 275), Point(465, 380), Point(380, 500), Point(290, 680)]],
  },
}

const out_to_dry = Level {
  title: "Out to dry",
  story: "There's no way round this river, so the sponges will get soaked. Luckily, it's a fine day.",
  moral: "The long way in the sun beats the short way sitting down.",
  fewest_roads: 4,
  least_dissolved: 0,
  land: Valley {
    places: [
      Place { site: :stable, at: Point(100, 480) },
      Place { site: :harbor, at: Point(240, 250), offers: Goods { sponges: 3 } },
      Place { site: :olive_tree, at: Point(540, 310) },
      Place { site: :temple, at: Point(650, 100) },
      Place { site: :windmill, at: Point(730, 510) },
      Place { site: :potter, at: Point(900, 290), wants: Goods { sponges: 3 } },
    ],
    roads: [
      Road(0, 1, :lane),
      Road(1, 2, :ford(2)),
      Road(2, 3, :lane),
      Road(2, 4, :sun),
      Road(2, 5, :hill(7)),
      Road(3, 5, :hill(8)),
      Road(4, 5, :hill(6)),
    ],
    rivers: [[Point(400, -60), Point(430, 120), Point(390, 280), Point(340, 450), Point(430, 680)]],
  },
}

const bit_of_both = Level {
  title: "A bit of both",
  story: "Salt on one side, sponges on the other. Which should Milo fetch first?",
  moral: "First things first.",
  fewest_roads: 6,
  least_dissolved: 2,
  land: Valley {
    places: [
      Place { site: :stable, at: Point(90, 310) },
      Place { site: :salt_pans, at: Point(290, 120), offers: Goods { salt: 8 } },
      Place { site: :diver, at: Point(300, 500), offers: Goods { sponges: 4 } },
      Place { site: :baker, at: Point(590, 130), wants: Goods { salt: 5 } },
      Place { site: :well, at: Point(600, 490) },
      Place { site: :bathhouse, at: Point(890, 140), wants: Goods { sponges: 4 } },
      Place { site: :windmill, at: Point(880, 480) },
    ],
    roads: [
      Road(0, 1, :lane),
      Road(0, 2, :sun),
      Road(1, 2, :hill(4)),
      Road(1, 3, :ford(2)),
      Road(2, 4, :ford(3)),
      Road(3, 4, :lane),
      Road(3, 5, :hill(8)),
      Road(4, 6, :sun),
      Road(5, 6, :hill(9)),
    ],
    rivers: [[Point(470, -60), Point(440, 125), Point(470, 310), Point(450, 495), Point(400, 680)]],
  },
}

const heavy_salt = Level {
  title: "Too much of a good thing",
  story: "There's far more salt here than anyone has ordered, and every seller loads all that they have.",
  moral: "Carry what you need, and let the river have the rest.",
  fewest_roads: 7,
  least_dissolved: 3,
  land: Valley {
    places: [
      Place { site: :stable, at: Point(90, 310) },
      Place { site: :salt_mine, at: Point(270, 105), offers: Goods { salt: 7 } },
      Place { site: :salt_pans, at: Point(270, 515), offers: Goods { salt: 5 } },
      Place { site: :fishmonger, at: Point(440, 310), wants: Goods { salt: 4 } },
      Place { site: :windmill, at: Point(600, 95) },
      Place { site: :olive_tree, at: Point(600, 520) },
      Place { site: :temple, at: Point(760, 285) },
      Place { site: :baker, at: Point(905, 500), wants: Goods { salt: 2 } },
    ],
    roads: [
      Road(0, 1, :lane),
      Road(0, 2, :sun),
      Road(1, 3, :hill(4)),
      Road(1, 4, :ford(3)),
      Road(2, 3, :hill(5)),
      Road(2, 5, :ford(3)),
      Road(3, 6, :ford(1)),
      Road(4, 6, :hill(4)),
      Road(5, 7, :hill(8)),
      Road(6, 7, :sun),
    ],
    rivers: [
      [
        Point(400, -60), Point(435, 100), Point(540, 200), Point(600, 297), Point(540, 410),
        Point(435, 517), Point(400, 680),
      ],
    ],
  },
}

const market_day = Level {
  title: "Market day",
  story: "Three buyers are waiting, and the inn wants some of everything.",
  moral: "Each thing sold makes the next hill smaller.",
  fewest_roads: 8,
  least_dissolved: 2,
  land: Valley {
    places: [
      Place { site: :stable, at: Point(85, 310) },
      Place { site: :inn, at: Point(240, 100), wants: Goods { salt: 3, sponges: 1 } },
      Place { site: :salt_mine, at: Point(240, 520), offers: Goods { salt: 10 } },
      Place { site: :well, at: Point(385, 310) },
      Place { site: :potter, at: Point(760, 90), wants: Goods { sponges: 3 } },
      Place { site: :harbor, at: Point(770, 525), offers: Goods { sponges: 4 } },
      Place { site: :baker, at: Point(635, 315), wants: Goods { salt: 3 } },
      Place { site: :olive_tree, at: Point(915, 315) },
    ],
    roads: [
      Road(0, 1, :lane),
      Road(0, 2, :sun),
      Road(1, 3, :hill(4)),
      Road(1, 4, :hill(6)),
      Road(2, 3, :lane),
      Road(2, 5, :ford(2)),
      Road(3, 6, :ford(2)),
      Road(4, 6, :ford(1)),
      Road(4, 7, :sun),
      Road(5, 6, :hill(5)),
      Road(5, 7, :hill(7)),
      Road(6, 7, :sun),
    ],
    rivers: [
      [
        Point(775, 235), Point(697, 202), Point(580, 200), Point(510, 312), Point(530, 420),
        Point(505, 522), Point(470, 680),
      ],
    ],
  },
}

const two_rivers = Level {
  title: "Two rivers",
  story: "With six fords to choose from, Milo is going to get wet. The question is where.",
  moral: "If you must wade, pick your ford.",
  fewest_roads: 9,
  least_dissolved: 3,
  land: Valley {
    places: [
      Place { site: :stable, at: Point(90, 315) },
      Place { site: :salt_mine, at: Point(230, 100), offers: Goods { salt: 10 } },
      Place { site: :windmill, at: Point(500, 95) },
      Place { site: :temple, at: Point(770, 105) },
      Place { site: :diver, at: Point(365, 310), offers: Goods { sponges: 3 } },
      Place { site: :well, at: Point(635, 315) },
      Place { site: :fishmonger, at: Point(905, 310), wants: Goods { salt: 4 } },
      Place { site: :bathhouse, at: Point(225, 525), wants: Goods { sponges: 3 } },
      Place { site: :olive_tree, at: Point(500, 525) },
      Place { site: :baker, at: Point(770, 525), wants: Goods { salt: 2 } },
    ],
    roads: [
      Road(0, 1, :hill(3)),
      Road(0, 7, :lane),
      Road(1, 2, :ford(3)),
      Road(1, 4, :lane),
      Road(2, 3, :ford(3)),
      Road(2, 5, :sun),
      Road(3, 6, :sun),
      Road(4, 5, :ford(1)),
      Road(4, 7, :hill(3)),
      Road(5, 6, :ford(2)),
      Road(5, 8, :hill(9)),
      Road(6, 9, :hill(8)),
      Road(7, 8, :ford(1)),
      Road(8, 9, :ford(2)),
    ],
    rivers: [
      [Point(350, -60), Point(365, 97), Point(500, 312), Point(362, 525), Point(350, 680)],
      [Point(620, -60), Point(635, 100), Point(770, 312), Point(635, 525), Point(620, 680)],
    ],
  },
}

const round_the_spring = Level {
  title: "Round the spring",
  story: "This valley has plenty of dry roads, but dry salt is heavy salt.",
  moral: "A shallow ford may be all you need.",
  fewest_roads: 10,
  least_dissolved: 1,
  land: Valley {
    places: [
      Place { site: :stable, at: Point(220, 520) },
      Place { site: :baker, at: Point(230, 100), wants: Goods { salt: 3 } },
      Place { site: :potter, at: Point(510, 90), wants: Goods { sponges: 3 } },
      Place { site: :windmill, at: Point(770, 100) },
      Place { site: :inn, at: Point(90, 315), wants: Goods { salt: 2, sponges: 2 } },
      Place { site: :well, at: Point(365, 320) },
      Place { site: :salt_pans, at: Point(625, 315), offers: Goods { salt: 9 } },
      Place { site: :harbor, at: Point(910, 310), offers: Goods { sponges: 3 } },
      Place { site: :diver, at: Point(500, 525), offers: Goods { sponges: 2 } },
      Place { site: :olive_tree, at: Point(780, 520) },
    ],
    roads: [
      Road(0, 5, :sun),
      Road(0, 8, :lane),
      Road(1, 2, :hill(5)),
      Road(1, 4, :lane),
      Road(1, 5, :hill(5)),
      Road(2, 3, :sun),
      Road(3, 6, :hill(8)),
      Road(3, 7, :hill(4)),
      Road(4, 5, :sun),
      Road(5, 6, :ford(1)),
      Road(6, 7, :hill(9)),
      Road(6, 8, :ford(2)),
      Road(7, 9, :ford(1)),
      Road(8, 9, :lane),
    ],
    rivers: [
      [
        Point(480, 205), Point(495, 317), Point(562, 420), Point(700, 425), Point(845, 415),
        Point(940, 480), Point(1060, 500),
      ],
    ],
  },
}

const grand_round = Level {
  title: "The grand round",
  story: "Four buyers, three sellers, and everything that Milo has learned.",
  moral: "Know your load before you choose your road.",
  fewest_roads: 12,
  least_dissolved: 1,
  land: Valley {
    places: [
      Place { site: :stable, at: Point(90, 525) },
      Place { site: :windmill, at: Point(90, 105) },
      Place { site: :temple, at: Point(360, 95) },
      Place { site: :diver, at: Point(635, 100), offers: Goods { sponges: 4 } },
      Place { site: :inn, at: Point(910, 100), wants: Goods { salt: 3, sponges: 2 } },
      Place { site: :baker, at: Point(230, 310), wants: Goods { salt: 2 } },
      Place { site: :salt_mine, at: Point(500, 315), offers: Goods { salt: 6 } },
      Place { site: :salt_pans, at: Point(770, 315), offers: Goods { salt: 5 } },
      Place { site: :fishmonger, at: Point(370, 525), wants: Goods { salt: 2 } },
      Place { site: :bathhouse, at: Point(640, 525), wants: Goods { sponges: 2 } },
      Place { site: :olive_tree, at: Point(910, 520) },
    ],
    roads: [
      Road(0, 5, :hill(8)),
      Road(0, 8, :lane),
      Road(1, 2, :lane),
      Road(1, 5, :sun),
      Road(2, 3, :ford(2)),
      Road(3, 4, :lane),
      Road(3, 6, :hill(6)),
      Road(3, 7, :lane),
      Road(4, 7, :sun),
      Road(5, 6, :ford(3)),
      Road(5, 8, :hill(3)),
      Road(7, 10, :hill(7)),
      Road(8, 9, :ford(1)),
      Road(9, 10, :hill(8)),
    ],
    rivers: [[Point(520, -60), Point(497, 97), Point(365, 312), Point(505, 525), Point(520, 680)]],
  },
}
