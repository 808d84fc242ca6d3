import test_tabs { BrowserTab, css }
import server/scenarios
import ./main { play }
import ./shifts { book, member, new_club }

// The line under each of a day's shifts, where Monday is 1.
fn summaries(tab: BrowserTab, weekday: Int) -> List<Text> {
  tab.texts(css(".day:nth-child({weekday + 1}) small"))
}

test "the roster shows who is on each shift, and how much room the handovers leave"
    with scenarios, test_tabs {
  play(() => {
    (club, ann) = (new_club(), member("ann"))
    book(ann, club.shift(2, 9))
    book(club.warden("wen"), club.shift(2, 9), :warden)
    book(member("bo"), club.shift(2, 12))
    book(member("cy"), club.shift(2, 12))
    for client in [member("di"), member("ed"), member("flo"), copy ann] {
      book(client, club.shift(3, 6))
    }

    tab = ann.open_tab("/roster")
    expect tab.texts(css(".cap")) == ["At most 3 people at once, handovers included"]
    expect tab.texts(css(".mine .name")) == ["wen", "ann"]
    expect tab.texts(css(".name")) == ["wen", "ann", "bo", "di", "ed", "flo"]
    expect summaries(tab, 1)
      == ["Nobody on watch", "Nobody on watch", "3 places free", "3 places free"]
    expect summaries(tab, 2)
      == ["1 place free", "Full at handover", "Full at handover · 1 waiting", "2 places free"]
    expect summaries(tab, 3)
      == ["Full · you're waiting", "Full at handover", "3 places free", "3 places free"]
  })
}

test "the weeks run from the start of the season to its end" with scenarios, test_tabs {
  play(() => {
    tab = member("ann").open_tab("/roster")
    expect tab.is_visible("There are no nests on the roster yet.")
    _ = new_club()
    tab.reload()
    expect tab.is_visible("1 Mar – 7 Mar") and tab.is_disabled("Earlier week")
    tab.click("Later week")
    expect tab.is_visible("8 Mar – 14 Mar")
    tab.visit("/roster?day=9999-12-31")
    expect tab.is_visible("29 Mar – 4 Apr") and tab.is_disabled("Later week")
    expect summaries(tab, 3)[3] == "3 places free" and summaries(tab, 4)[0] == "Out of season"
  })
}
