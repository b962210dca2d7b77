import test_tabs { css, open_tab }
import ../rules/levels
import ../steps/playing { pick_valley }

test "each limit and depth is posted halfway along its own road" with test_tabs {
  tab = open_tab("/")
  for i, stage in levels.all {
    pick_valley(tab, i + 1)
    for road in stage.land.roads {
      middle = (stage.land.places[road.from].at + stage.land.places[road.to].at) / 2.0
      posted = match road.terrain {
        :hill(limit) => "{limit}"
        :ford(depth) => "−{depth}"
        :lane | :sun => ""
      }

      expect tab.texts(css(".sign[transform='{moved_to(middle)}']")).join("") == posted
    }
  }
}
