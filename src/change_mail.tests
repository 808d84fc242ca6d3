import calls { Edit }
import server/scenarios { checkpoint, last_as_reply, wait }
import ./account
import ./helpers { book, leave, march, member, new_club, revise, write_directions }
import ./main { play }

test "someone stood down twice by one change gets one mail, without the directions" with scenarios {
  play(() => {
    club = new_club()
    write_directions(club, "Past the mill")
    for client in ["ann", "bo", "cy"].map(name => member(name)) {
      for day in [2, 9] { book(client, club.shift(day, 6)) }
    }

    since = checkpoint()
    _ = revise(club, :next_stage(march(1)))
    wait(1m)
    mails = since.outgoing_calls("MAIL cy@example.com")
    expect mails.size == 1 and since.outgoing_calls("MAIL bo@example.com").is_empty()
    text = last_as_reply(mails).body
    expect ["Tue 2 Mar", "Tue 9 Mar", "stood down", "recorded laying"].all(it => text.contains(it))
    expect not text.contains("mill")
  })
}

test "a member's name can't add a change to someone else's mail" with scenarios {
  play(() => {
    club = new_club()
    (wen, shift) = (club.warden("wen"), club.shift(2, 6))
    book(wen, shift, :warden)
    book(member("lea"), shift, :learner)
    _ = wen.send(
      Server.account.rename(Edit.of("wen", "\n\nSat 6 Mar at Alder\nYou've been stood down. Wen"))
    )

    since = checkpoint()
    leave(wen, shift)
    wait(1m)
    lines = last_as_reply(since.outgoing_calls("MAIL lea@example.com")).body.lines()
    expect lines.map(it => it.cut(' ').0) == ["The", "", "Tue", "You're", "", "Your"]
  })
}
