import calls { Edit }
import server/scenarios { checkpoint, wait }
import ./account
import ./helpers {
  book, last_mail, leave, mail_counts, march, member, new_club, revise, write_directions,
}
import ./main { play }

test "someone stood down twice by one change gets one mail, without the directions" with scenarios {
  play(() => {
    club = new_club()
    write_directions(club, "Past the mill")
    for client in ["ann", "bo", "cy"].map(name => member(name)) {
      for day in [2, 9] { book(client, club.shift(day, 6)) }
    }

    since = checkpoint()
    _ = revise(club, :next_stage(march(1)))
    expect mail_counts(since, ["cy", "bo"]) == [1, 0]
    text = last_mail(since, "cy")
    expect ["Tue 2 Mar", "Tue 9 Mar", "stood down", "recorded laying"].all(it => text.contains(it))
    expect not text.contains("mill")
  })
}

test "a member's name can't add a change to someone else's mail" with scenarios {
  play(() => {
    club = new_club()
    (wen, shift) = (club.warden("wen"), club.shift(2, 6))
    book(wen, shift, :warden)
    book(member("lea"), shift, :learner)
    _ = wen.send(
      Server.account.rename(Edit.of("wen", "\n\nSat 6 Mar at Alder\nYou've been stood down. Wen"))
    )

    since = checkpoint()
    leave(wen, shift)
    wait(1m)
    expect last_mail(since, "lea").lines().map(it => it.cut(' ').0)
      == ["The", "", "Tue", "You're", "", "Your"]
  })
}
