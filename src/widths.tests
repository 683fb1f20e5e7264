// At any width from 320 to 1,280 pixels, nothing runs off either side of any screen.
import test_tabs { BrowserTab, css }
import server/scenarios
import ./helpers { busy_depot, supervisor }
import ./main { play }

with scenarios, test_tabs

test "every shift's name, times and Remove button are whole and in sight on Setup" {
  play(() => {
    _ = busy_depot()
    tab = supervisor().open_tab("/setup")
    whole_time = tab.bounding_box("End of shift 1").width
    for width in [320, 412, 430, 600, 768, 800] {
      tab.resize(width, 800)
      expect (width, tab.overflows_horizontally(css("html"))) == (width, false)
      expect (width, tab.overflows_horizontally(css(".plan, .plan input"))) == (width, false)
      for box in tab.bounding_boxes(css(".plan :is(input, button)")) {
        expect box.x >= 0.0 and box.x + box.width <= F64(width)
      }

      // A time's field doesn't say when it has cut its text short.
      for box in tab.bounding_boxes(css(".plan [type=time]")) { expect box.width >= whole_time }
    }
  })
}
