// What other people can do while a round is being drawn.
import calls { Edit, Seen }
import tasks
import test_tabs
import server/scenarios { Call, TestClient, anonymous, set_disk_fault, wait }
import ./account { joined }
import ./buyers { Preferences }
import ./cast {
  ReadyShow, cheese, grocer, headlines, hotel, new_exhibitor, post, prefer, ranked, ready_show,
  wine,
}
import ./desk
import ./exhibitors { Booth }
import ./inbox
import ./labels
import ./main { play }
import ./people { id_of, invited }
import ./pitches { Details }
import ./rounds
import ./show { Settings }

data Cast { admin: TestClient, olga: TestClient, ann: TestClient, eve: TestClient, gouda: Text }

// Left alone, the round that Olga starts sends Ann both of Eve's pitches.
fn with_two_pitches() -> Cast {
  ReadyShow { organizer: admin, eve, ann, gouda } = ready_show()
  _ = post(eve, "Rioja", wine, [grocer])
  prefer(ann, Preferences { company: "Ann's", kind: grocer, categories: ranked([cheese, wine]) })
  Cast { admin, olga: invited("olga", :staff).0, ann, eve, gouda }
}

// `inbox` is what the round sends Ann if this save comes before it.
table Save     | inbox: Str         | is_held_up: Bool {
  pause        | "Rioja"            | true
  delete       | "Rioja"            | true
  reword       | "Brie,Rioja"       | true
  rerank_pitch | "Rioja"            | true
  post         | "Edam,Gouda,Rioja" | true
  rerank_buyer | "Rioja"            | true
  lower_limit  | "Gouda"            | true
  join_buyer   | "Gouda,Rioja"      | true
  lower_cap    | "Gouda,Rioja"      | true
  disable      | ""                 | true
  promote      | "Gouda,Rioja"      | true
  sign_in      | "Gouda,Rioja"      | false
  move_booth   | "Gouda,Rioja"      | false
  remove_label | "Gouda,Rioja"      | false
}

fn Cast.call_for(self, save: Save) -> Call {
  details = @eve.send(Server.pitches.one(@gouda)).details
  wanted = @ann.send(Server.buyers.preferences())
  settings = @admin.send(Server.show.settings())
  booth = @eve.send(Server.exhibitors.booth())
  match save {
    :pause => @eve.new_call(Server.pitches.set_paused(@gouda, true))
    :delete => @eve.new_call(Server.pitches.delete(@gouda, Seen.of(details)))
    :reword => @edit_gouda(details, Details { ..details, headline: "Brie" })
    :rerank_pitch => @edit_gouda(details, Details { ..details, kinds: [hotel] })
    :post => @eve.new_call(Server.pitches.post(Details { ..details, headline: "Edam" }))
    :rerank_buyer => @edit_ann(wanted, Preferences { ..wanted, categories: ranked([wine]) })
    :lower_limit => @edit_ann(wanted, Preferences { ..wanted, inbox_limit: 1 })
    :join_buyer => joined("bo").new_call(Server.buyers.join(wanted))
    :lower_cap =>
      @admin.new_call(Server.show.update(Edit.of(settings, Settings { ..settings, max_reach: 1 })))
    :disable => {
      _ = post(new_exhibitor("flo", "Aegean"), "Feta", cheese, [hotel])  // so that one stays live
      @admin.new_call(Server.people.set_disabled(id_of(@admin, "eve"), true))
    }
    :promote => @admin.new_call(Server.people.set_role(id_of(@admin, "olga"), :admin))
    :sign_in => anonymous().new_call(Server.account.sign_in("ann@example.com", "a-password"))
    :move_booth =>
      @eve.new_call(Server.exhibitors.update(Edit.of(booth, Booth { ..booth, number: "C7" })))
    :remove_label => @admin.new_call(Server.labels.remove(hotel, Seen.of("Hotel")))
  }
}

fn Cast.edit_gouda(self, was: Details, now: Details) -> Call {
  @eve.new_call(Server.pitches.update(@gouda, Edit.of(was, now)))
}

fn Cast.edit_ann(self, was: Preferences, now: Preferences) -> Call {
  @ann.new_call(Server.buyers.update(Edit.of(was, now)))
}

test "whatever is saved as a round starts, the round is saved, wholly before it or after"
    with scenarios {
  set_time_limit(5m)
  save = each(Save.all)
  play(() => {
    show = with_two_pitches()
    racing = [show.olga.new_call(Server.rounds.start(1)), show.call_for(save)]
    simulate(only: [], () => {
      [round, other] = tasks.map(racing, call => call.send()) else panic("there are two")
      expect round.status() == 200 and show.olga.send(Server.desk.reports()).size == 1
      inbox = headlines(show.ann, 1).sorted().join(",")
      if other.status() == 200 {
        // A pitch that has been delivered can't be deleted or reworded afterward.
        expect inbox == save.inbox or (inbox == "Gouda,Rioja" and save is not :delete | :reword)
      } else {
        expect save.is_held_up and inbox == "Gouda,Rioja"
        expect other.contains(try_after_the_round) or other.contains("Buyers already have this")
      }
    })
  })
}

// A scene's round takes no time, but one that can't be saved stays under way for its minute.
fn stall_round(organizer: TestClient, number: Int = 1) {
  set_disk_fault(:full)
  expect organizer.send(Server.rounds.start(number)) fails e and e.kind is :unreachable
  set_disk_fault(:ok)
  wait(5s)
}

test "a round only holds up what it goes by, and for a minute at most" with scenarios {
  set_time_limit(2m)
  save = each(Save.all)
  play(() => {
    show = with_two_pitches()
    call = show.call_for(save)
    stall_round(show.olga)
    wait(54s)
    if save.is_held_up {
      expect call.send().text_at("message") == try_after_the_round
      wait(1s)
    }

    expect call.send().status() == 200
    show.olga.send(Server.rounds.start(1))
    expect headlines(show.ann, 1).sorted().join(",") == save.inbox
  })
}

test "an exhibitor is asked to try again, and can as soon as the round is saved"
    with scenarios, test_tabs {
  play(() => {
    Cast { olga, eve, gouda, .. } = with_two_pitches()
    tab = eve.open_tab("/pitches")
    stall_round(olga)
    tab.click("Pause Gouda")
    expect tab.is_visible(try_after_the_round)
    expect not eve.send(Server.pitches.one(gouda)).is_paused

    olga.send(Server.rounds.start(1))
    wait(2s)
    tab.click("Pause Gouda")
    expect eve.send(Server.pitches.one(gouda)).is_paused
  })
}

test "a restart in the middle of a round delivers nothing, and holds up nobody" with scenarios {
  play(() => {
    Cast { olga, ann, eve, gouda, .. } = with_two_pitches()
    stall_round(olga)
    scenarios.kill()
    scenarios.start([])
    expect olga.send(Server.desk.reports()).is_empty() and headlines(ann, 1).is_empty()
    eve.send(Server.pitches.set_paused(gouda, true))
    olga.send(Server.rounds.start(1))
    expect headlines(ann, 1) == ["Rioja"]
  })
}

test "every try of one press is told that its round was saved" with scenarios {
  play(() => {
    olga = with_two_pitches().olga
    press = olga.with_header("idempotency-key", "one-press").new_call(Server.rounds.start(1))
    simulate(only: [], () => {
      expect tasks.map_index(2, _ => press.send().status()) == [200, 200]
    })

    expect press.send().status() == 200 and olga.send(Server.desk.reports()).size == 1
    expect olga.post_call(Server.rounds.start(1)).status() == 400
  })
}

test "a start that's refused holds up nothing" with scenarios {
  play(() => {
    ReadyShow { organizer, ann, .. } = ready_show()
    usual = ann.send(Server.buyers.preferences())
    prefer(ann, Preferences { ..usual, inbox_limit: 0 })
    expect organizer.send(Server.rounds.start(1)) fails e
      and e.message == "No buyer is taking pitches yet."
    prefer(ann, Preferences { ..usual, inbox_limit: 1 })
    organizer.send(Server.rounds.start(1))
    expect headlines(ann, 1) == ["Gouda"]
  })
}

test "retiring waits for a round, but marks, notes, the lists and invitations don't"
    with scenarios {
  play(() => {
    Cast { admin, olga, ann, eve, gouda } = with_two_pitches()
    olga.send(Server.rounds.start(1))
    wait(24h)
    stall_round(olga, number: 2)
    ann.send(Server.inbox.set_mark(gouda, :interested))
    _ = ann.send(Server.inbox.set_note(gouda, Edit.of("", "Do you ship?")))
    admin.send(Server.labels.add(:category, "Tea"))
    admin.send(Server.people.invite("Zo", "zo@example.com", :staff))
    expect eve.send(Server.pitches.retire(gouda)) fails e
      and e.message
        == "A round is being drawn, so that wasn't saved. Try again after it, within a minute."

    olga.send(Server.rounds.start(2))
    eve.send(Server.pitches.retire(gouda))
    expect eve.send(Server.pitches.one(gouda)).is_retired
  })
}
