import test_tabs { BrowserTab, css, open_blank_tab }
import server/scenarios { becomes_true, wait }
import ./helpers/accounts { joined, sign_in_by_form, signed_in }
import ./helpers/alder_court { alder_court }
import ./helpers/steps { asks, day, issues, replies, withdraws }
import ./main { play }

with scenarios, test_tabs

// The home screen's headings, each followed by its requests' titles.
fn outline(tab: BrowserTab) -> Text { tab.texts(css(".pile :is(h2, h3)")).join(" / ") }

test "each person's home screen begins with what's waiting for them" {
  play(() => {
    court = alder_court()
    (piano, dog) = (asks(court.ann, :all_around, "Piano"), asks(court.cy, :below, "Dog"))
    (floor, grill) = (asks(court.ann, :below, "Floor"), asks(court.bo, :above, "Grill"))
    replies(court.bo, piano, :refuse)
    replies(court.ed, dog, :agree)
    replies(court.bo, floor, :trial(day(3, 15)))
    issues(court.meg, floor)

    al = court.al.open_tab("/")
    expect outline(al) == "Waiting for your answer / Grill / Your requests / Floor / Piano"
    expect al.texts(css(".badge"))
      == ["Waiting for neighbors", "Permitted until Mar 15, 2027", "Refused for now"]
    expect outline(court.bea.open_tab("/")) == "Your requests / Grill / Next door / Floor / Piano"
    expect outline(court.meg.open_tab("/"))
      == "Ready for you to issue / Dog / Trials that end soon / Floor / Still with the neighbors / Grill / Piano"

    al.click("Grill")
    expect al.address() == "/requests/{grill}"
  })
}

test "a home screen leaves out what's withdrawn, and trials that end in over two weeks" {
  play(() => {
    court = alder_court()
    for last_day in [2, 16] {
      id = asks(court.ann, :below, "To March {last_day}")
      replies(court.bo, id, :trial(day(3, last_day)))
      issues(court.meg, id)
    }

    withdraws(court.ann, asks(court.ann))
    expect outline(court.meg.open_tab("/")) == "Trials that end soon / To March 2"
    expect outline(court.ann.open_tab("/")) == "Your requests / To March 16 / To March 2"
  })
}

test "a card's picture has each answer in its place" {
  play(() => {
    court = alder_court()
    id = asks(court.ann)
    replies(court.flo, id, :agree)
    replies(court.bo, id, :refuse)
    tab = court.ann.open_tab("/")
    place = ["is-success", "is-danger", "is-mine", "is-neutral"].map(class => {
      ["x", "y", "width"].map(name => tab.attribute(css("rect.{class}"), name) else "").join(" ")
    })

    expect place == ["2 2 18", "12 22 8", "12 12 8", "2 12 8"]
  })
}

test "a request comes back to a neighbor whose trial date has passed" {
  play(() => {
    court = alder_court()
    replies(court.bo, asks(court.ann, :below, "Piano"), :trial(day(3, 1)))
    wait(15h)
    expect outline(court.bo.open_tab("/")) == "Waiting for your answer / Piano"
  })
}

test "a new building's manager is told where to start" {
  play(() => {
    tab = signed_in("admin").open_tab("/")
    tab.click("Lay out the floors")
    expect tab.address() == "/building"
  })
}

test "a manager in another time zone is told that the building's is still UTC" {
  play(() => {
    expect not signed_in("admin").open_tab("/").has_text(css("main"), "midnight UTC")
    tab = open_blank_tab()
    tab.set_time_zone("America/Chicago")
    tab.visit("/")
    sign_in_by_form(tab, "admin", "a-password")
    expect tab.has_text(css("main"), "Trials end at midnight UTC.")
  })
}

test "a newcomer waits until the manager moves them in" {
  play(() => {
    court = alder_court()
    tab = joined("gil").open_tab("/")
    expect tab.has_text(css("main"), "Tell the manager which apartment is yours.")
    expect tab.texts(css("nav a")) == ["Home"]
    expect court.meg.open_tab("/")
      .has_text(css(".alert"), "1 person has an account but no apartment.")
    court.move_in("gil", "2C")
    expect becomes_true(15s, () => tab.is_visible("You live in 2C."))
  })
}
