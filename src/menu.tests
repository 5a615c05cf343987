// Getting from one screen to another.
import test_tabs { BrowserTab, css }
import server/scenarios { TestClient }
import ./helpers/accounts { joined, signed_in }
import ./helpers/alder_court { alder_court }
import ./helpers/steps { asks }
import ./main { play }

with scenarios, test_tabs

fn expect_way_home(tab: BrowserTab, name: Str) {
  expect tab.count(css("nav a[aria-current=page]", text: "Home")) == 0
  tab.click("Home")
  expect tab.address() == "/" and tab.texts(css("h1")) == ["Hello, {name}"]
  expect tab.texts(css("nav a[aria-current=page]")) == ["Home"]
}

test "Home opens the home screen, with what's waiting, from each of a resident's screens" {
  play(() => {
    court = alder_court()
    _ = asks(court.ann, :below)
    tab = court.bo.open_tab("/")
    for link in ["Ask", "Requests", "Rules", "Building", "Your account", "A piano"] {
      tab.click(link)
      expect_way_home(tab, "Bo Lindqvist")
      expect tab.texts(css(".pile :is(h2, h3)")) == ["Waiting for your answer", "A piano"]
    }
  })
}

test "Home opens for a manager on a phone, and for someone with no apartment" {
  play(() => {
    phone = alder_court().meg.open_tab("/people")
    phone.resize(360, 700)
    expect_way_home(phone, "meg")
    expect_way_home(joined("gil").open_tab("/account"), "gil")
  })
}

table screen_named(label: Str) -> Str {
  "Home"     => "/"
  "Ask"      => "/ask"
  "Requests" => "/requests"
  "Rules"    => "/rules"
  "Building" => "/building"
  "People"   => "/people"
  else       => panic("add the menu's new link here")
}

// A link whose address can't be made is drawn without one.
test "on every screen, each link has an address, and each in the menu opens its screen" {
  set_time_limit(2m)
  play(() => {
    court = alder_court()
    court.move_in("meg", "2C")
    (_, id) = (asks(court.cy, :below), asks(court.cy, :below))
    (client, others): (TestClient, List<Text>) = match each(1, 2, 3, 4) {
      1 => (court.cy, ["/requests/{id}", "/ask/{id}"])
      2 => (court.meg, ["/requests/{id}"])
      3 => (signed_in("admin"), ["/requests/{id}"])
      else => (joined("gil"), [])
    }

    tab = client.open_tab("/")
    labels = tab.texts(css("nav a"))
    for address in labels.map(label => Text(screen_named(label))) + others + ["/account"] {
      for label in labels {
        tab.visit(address)
        expect tab.texts(css("a:not([href])")) == []
        tab.click(css("nav a", text: label))
        expect tab.address() == screen_named(label) and tab.count(css(".dead-end")) == 0
        expect tab.texts(css("nav a[aria-current=page]")) == [label]
      }
    }
  })
}
