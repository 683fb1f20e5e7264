// The links at the top of every screen.
import test_tabs { css }
import server/scenarios
import ./helpers { clerk }
import ./main { play }

with scenarios, test_tabs

test "a clerk isn't offered the setup or the team, and is refused them" {
  play(() => {
    tab = clerk("ann", 0).open_tab("/")
    expect tab.texts(css("header nav a")) == ["Board", "Report", "Shifts"]
    tab.visit(each("/setup", "/people"))
    expect tab.texts(css("h1")) == ["You don't have permission to do that."]
  })
}

test "each link in the header leads to its screen" {
  play(() => {
    tab = clerk("ann", 0).open_tab("/account")
    for (link, address) in [("Report", "/report"), ("Board", "/"), ("Shifts", "/shifts")] {
      tab.click(link)
      expect tab.address() == address
    }
  })
}
