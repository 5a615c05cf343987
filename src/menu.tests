// Getting from one screen to another.
import test_tabs { BrowserTab, css }
import server/scenarios
import ./account { joined }
import ./alder_court { alder_court }
import ./main { play }
import ./requests { asks }

with scenarios, test_tabs

fn expect_way_home(tab: BrowserTab, name: Str) {
  expect tab.count(css("nav a[aria-current=page]", text: "Home")) == 0
  tab.click("Home")
  expect tab.address() == "/" and tab.texts(css("h1")) == ["Hello, {name}"]
  expect tab.texts(css("nav a[aria-current=page]")) == ["Home"]
}

test "Home opens the home screen, with what's waiting, from each of a resident's screens" {
  play(() => {
    court = alder_court()
    _ = asks(court.ann, :below)
    tab = court.bo.open_tab("/")
    for link in ["Ask", "Requests", "Rules", "Building", "Your account", "A piano"] {
      tab.click(link)
      expect_way_home(tab, "Bo Lindqvist")
      expect tab.texts(css(".pile :is(h2, h3)")) == ["Waiting for your answer", "A piano"]
    }
  })
}

test "Home opens for a manager on a phone, and for someone with no apartment" {
  play(() => {
    phone = alder_court().meg.open_tab("/people")
    phone.resize(360, 700)
    expect_way_home(phone, "meg")
    expect_way_home(joined("gil").open_tab("/account"), "gil")
  })
}
