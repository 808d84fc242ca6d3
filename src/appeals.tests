import calls { Seen }
import tasks
import test_tabs { css }
import server/scenarios { becomes_true, checkpoint, kill, start, wait }
import ./account
import ./helpers {
  Club, SmallClub, add_gate, appeals_to, book, invited, last_mail, leave, mail_counts,
  partly_covered_club, revise, small_club, subjects_to, wanted_of, watched,
}
import ./main { play }
import ./nests
import ./people

const everyone: [Str; 7] = ["admin", "ann", "bo", "cy", "di", "ed", "wen"]

// Bo has turned appeals off, Di is disabled, and Ed is only invited.
fn club_to_ask() -> SmallClub {
  club = partly_covered_club()
  coordinator = club.alder.coordinator
  club.bo.send(Server.account.set_appeals(false))
  _ = coordinator.send(Server.people.set_disabled(invited("di").1, true))
  coordinator.send(Server.people.invite("ed", "ed@example.com", :member))
  wait(1m)
  club
}

// Who would be mailed, and about how many gaps, as in "ann 3".
fn previewed(club: Club, nest_id: Text? = none) -> List<Text> {
  shown = club.coordinator.send(Server.appeals.preview(nest_id))
  shown.map(it => "{it.name} {it.gap_count}").sorted()
}

fn appeal(club: Club, nest_id: Text? = none) -> Int {
  club.coordinator.send(Server.appeals.send(nest_id))
}

test "an appeal mails each member once, even if it's sent twice at the same moment" with scenarios {
  play(() => {
    alder = club_to_ask().alder
    expect previewed(alder) == ["ann 3", "wen 2"]
    since = checkpoint()
    simulate(only: [], () => {
      expect tasks.map_index(2, _ => appeal(alder)).sorted() == [0, 2]
    })

    expect mail_counts(since, everyone) == [0, 1, 0, 0, 0, 0, 1]
    expect subjects_to(since, "ann") == ["Watchers wanted"]
    expect last_mail(since, "ann").lines() == [
      "Can you help? On Mon 1 Mar at 09:01 nobody was confirmed for these, and there was room for you:",
      "",
      "Mon 1 Mar, 15:00–18:15 at Alder",
      "Tue 2 Mar, 12:00–15:15 at Alder",
      "Tue 2 Mar, 15:00–18:15 at Alder",
      "",
      "To take one, open your list as it stands now: https://app.example/wanted",
      "",
      "To stop these appeals, turn them off in your account: https://app.example/account",
    ]

    kill()
    start([])
    expect previewed(alder).is_empty() and appeal(alder) == 0
    expect mail_counts(since, everyone) == [0, 1, 0, 0, 0, 0, 1]
  })
}

test "the next appeal has only what's new to each, apart from a gap that they opened"
    with scenarios {
  play(() => {
    SmallClub { alder, birch, cy, .. } = club_to_ask()
    _ = appeal(alder)
    leave(cy, birch.shift(2, 12))
    expect previewed(alder, birch.nest_id) == ["ann 1", "wen 1"]
    wait(1m)

    since = checkpoint()
    expect appeal(alder) == 3 and mail_counts(since, everyone) == [0, 1, 0, 1, 0, 0, 1]
    for name in ["ann", "wen"] {
      expect appeals_to(since, name) == [["Tue 2 Mar, 12:00–15:15 at Birch"]]
    }

    expect appeals_to(since, "cy")
      == [["Tue 2 Mar, 12:00–15:15 at Alder", "Tue 2 Mar, 15:00–18:15 at Alder"]]
  })
}

test "a gap that's filled and opens again is a new one" with scenarios {
  play(() => {
    SmallClub { alder, wen, .. } = club_to_ask()
    _ = appeal(alder)
    book(wen, alder.shift(2, 12))
    leave(wen, alder.shift(2, 12))
    wait(1m)

    since = checkpoint()
    expect appeal(alder) == 1 and mail_counts(since, everyone) == [0, 1, 0, 0, 0, 0, 0]
    expect appeals_to(since, "ann") == [["Tue 2 Mar, 12:00–15:15 at Alder"]]
    expect wanted_of(wen).has("2 12:00 Alder")
  })
}

test "an appeal for one nest leaves the others to ask about, and reaches other coordinators"
    with scenarios {
  play(() => {
    SmallClub { alder, birch, .. } = small_club()
    add_gate(birch)
    _ = invited("cora", :coordinator)
    expect appeal(alder, birch.nest_id) == 5 and previewed(alder, birch.nest_id).is_empty()
    expect previewed(alder) == ["ann 4", "bo 4", "cora 4", "cy 4", "wen 4"]
  })
}

test "a gap that only went out of the watch hours and came back isn't new" with scenarios {
  play(() => {
    alder = small_club().alder
    _ = appeal(alder)
    for until_hour in [15, 18] {
      _ = revise(alder, :details(watched("Alder", days: (1, 2), hours: (12, until_hour))))
    }

    expect appeal(alder) == 0
  })
}

test "a member can neither preview nor send an appeal, and nor can it name a nest that has gone"
    with scenarios {
  play(() => {
    SmallClub { birch, ann, .. } = small_club()
    expect ann.send(Server.appeals.preview(none)) fails e and e.kind is :forbidden
    expect ann.send(Server.appeals.send(none)) fails e and e.kind is :forbidden

    expect appeal(birch) == 4
    shown = birch.coordinator.send(Server.nests.one(birch.nest_id))
    birch.coordinator.send(Server.nests.remove(Seen.of(shown)))
    expect appeal(birch, birch.nest_id) fails e and e.kind is :not_found
  })
}

test "an appeal that couldn't be mailed is refused, and counts nobody as asked" with scenarios {
  play(() => {
    alder = club_to_ask().alder
    start(["MAIL_FROM=nobody"])
    expect appeal(alder) fails e and e.message == "This site can't send email yet."
    start(["MAIL_FROM=app@example.com"])
    expect appeal(alder) == 2
  })
}

test "an appeal that's sent again after a crash is saved once, and still goes out" with scenarios {
  play(() => {
    alder = club_to_ask().alder
    same_call = alder.coordinator.with_header("idempotency-key", "first")
    since = checkpoint()
    _ = simulate(() => same_call.post_call(Server.appeals.send(none)))
    expect same_call.send(Server.appeals.send(none)) == 2 and previewed(alder).is_empty()
    expect becomes_true(30m, () => ["ann", "wen"].all(it => not appeals_to(since, it).is_empty()))
  })
}

test "a member turns appeals off and on in their account, and still gets other mail"
    with scenarios, test_tabs {
  play(() => {
    SmallClub { alder, ann, .. } = small_club()
    (tab, choice) = (ann.open_tab("/account"), "Mail me appeals for cover")
    expect tab.is_checked(choice)
    tab.click(choice)
    kill()
    start([])
    tab.reload()
    expect not tab.is_checked(choice)

    book(ann, alder.shift(1, 12))
    since = checkpoint()
    expect appeal(alder) == 3 and mail_counts(since, ["ann"]) == [0]
    alder.take_off(ann, alder.shift(1, 12))
    expect mail_counts(since, ["ann"]) == [1]

    // She wasn't asked while they were off, so every gap is new to her.
    tab.click(choice)
    expect previewed(alder).has("ann 5")
  })
}

test "the coordinator sees who would be mailed, sends the appeal, and is told how many were"
    with scenarios, test_tabs {
  set_time_limit(3m)
  play(() => {
    SmallClub { alder, birch, .. } = club_to_ask()
    (tab, since) = (alder.coordinator.open_tab("/season"), checkpoint())
    tab.click("Ask for cover…")
    expect tab.texts(css("dialog td[data-label]"))
      == ["ann", "ann@example.com", "3", "wen", "wen@example.com", "2"]
    tab.type("Cover for", birch.nest_id)
    expect tab.screen().contains("Nobody would be mailed") and tab.is_disabled("Send appeal")
    expect mail_counts(since, ["ann", "wen"]) == [0, 0]

    tab.type("Cover for", "All nests")
    tab.set_network(each(:ok, :lost_reply(1)))
    tab.click("Send appeal")
    expect becomes_true(45s, () => tab.is_visible("The appeal was mailed to 2 people."))
    expect mail_counts(since, ["ann", "wen"]) == [1, 1] and tab.count(css("dialog")) == 0
  })
}
