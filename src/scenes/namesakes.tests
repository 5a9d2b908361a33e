// Workers who share a name, or are given each other's, are kept apart (NOTES.md, rule 10).
import server/scenarios { CommandResult, move_clock, run_command, wait }
import ../main { at_the_office }
import ./helpers/office {
  at_once, expect_no_news_from, is_held_for, move_all_out, near_at_once, outbox_files, restart,
  save_and_wait, save_in_place, start_with_crew_told, status_page,
}
import ./helpers/printed { all_told, out_is_off, seat_5d }
import ./helpers/rows { ann_out, bob_out, bob_shaw, flight }

const bob_902 = "Bob Shaw,902,+47 999,OUT,2027-01-10,2B"

const new_for_bob_902 = "To: Bob Shaw (902)\nNotice 3\nSend to: +47 999\n\nNew: OUT\n  date: Sun 10 Jan 2027\n  seat: 2B\n"

test "a namesake with a number and an address of their own is a new person" with scenarios {
  at_the_office(() => {
    _ = start_with_crew_told([ann_out, bob_out], near_at_once)
    save_and_wait(each([ann_out, bob_out, bob_902], [bob_902, ann_out, bob_out]))
    expect run_command("collect crew") == CommandResult { stdout: "{new_for_bob_902}\n" }
  })
}

test "a new number with a new address is somebody else" with scenarios {
  at_the_office(() => {
    _ = start_with_crew_told([ann_out, bob_out], near_at_once)
    save_and_wait([ann_out, bob_902])
    heading = "To: Bob Shaw (522)\nNotice 4, which follows notice 2\nSend to: +47 222\n"
    expect move_all_out()
      == "{new_for_bob_902}{heading}\nCancelled: OUT\n  was on Sun 10 Jan 2027\n"
  })
}

test "a new name, number and address in one save hand a trip to somebody else" with scenarios {
  at_the_office(() => {
    _ = start_with_crew_told([ann_out, bob_out], at_once)
    save_and_wait(["Dan Eide,533,+47 444,OUT,2027-01-10,1A", bob_out])
    dan = "To: Dan Eide (533)\nNotice 3\nSend to: +47 444\n"
    ann = "To: Ann Berg (417)\nNotice 4, which follows notice 1\nSend to: +47 111\n"
    expect move_all_out()
      == "{dan}\nNew: OUT\n  date: Sun 10 Jan 2027\n  seat: 1A\n{ann}{out_is_off}"
  })
}

test "a namesake who can't be told apart is held, and so is the first" with scenarios {
  at_the_office(() => {
    _ = start_with_crew_told([ann_out, bob_out], near_at_once)
    (row, complaint) = each(
      (bob_902.replace("+47 999", ""), "Bob Shaw (902): row 4 shares its name"),
      (bob_902.replace("999", "222"), "Bob Shaw (902): row 4 shares its name"),
      (bob_902.replace("902", ""), "Bob Shaw: row 4 gives one worker a second address"),
    )
    save_and_wait([ann_out, flight(bob_shaw, "5D"), row])
    expect outbox_files().is_empty()
    expect status_page().starts_with("Held by a faulty row:\n")
      and status_page().contains(complaint)
    save_and_wait([ann_out, bob_out, bob_902])
    expect move_all_out() == new_for_bob_902
  })
}

test "a mix-up of two workers holds both, even across a restart, and nobody else" with scenarios {
  at_the_office(() => {
    process = start_with_crew_told([ann_out, bob_out], near_at_once)
    (ann, bob) = each(
      (ann_out.replace("417", "522"), copy bob_out),
      (ann_out.replace("417", "522"), bob_out.replace("522", "417")),
      (ann_out.replace("Ann Berg", "Bob Shaw"), copy bob_out),
    )
    cat = "Cat Dunn,633,+47 555,OUT,2027-01-10,3C"
    save_and_wait([ann, bob, cat])
    if each(false, true) { restart(process, near_at_once) }

    expect outbox_files() == ["00000003-cat-dunn.txt"]
    held = status_page().cut_text("Held by a faulty row:\n").1 else panic("nobody is held")
    expect held.contains("  Ann Berg (417): row") and held.contains("  Bob Shaw (522): row")
    save_and_wait([ann_out, bob_out, cat])
    expect outbox_files() == ["00000003-cat-dunn.txt"]
    expect status_page() == "Waiting in the outbox:\n  Cat Dunn (633): OUT\n"
  })
}

test "numbers that are pasted a row out tell nobody anything, whether they're put back or kept"
    with scenarios {
  at_the_office(() => {
    _ = start_with_crew_told([ann_out, bob_out], at_once)
    bob_523 = bob_out.replace("522", "523")
    save_and_wait([ann_out.replace("417", "522"), bob_523])
    expect outbox_files().is_empty()
    expect is_held_for("Ann Berg (417)", 2) and is_held_for("Bob Shaw (522)", 2)
    if each(false, true) { return expect_no_news_from([ann_out, bob_out]) }

    expect_no_news_from([ann_out, bob_523])
    save_and_wait([ann_out, bob_523.replace("2B", "5D")])
    expect move_all_out()
      == "To: Bob Shaw (523)\nNotice 3, which follows notice 2\nSend to: +47 222\n{seat_5d}"
  })
}

test "a name is free for another number once its worker's last trip is over" with scenarios {
  at_the_office(() => {
    _ = start_with_crew_told([ann_out, bob_out], near_at_once)
    save_and_wait(["Bob Shaw,417,+47 111,OUT,2027-01-12,1A"])
    move_clock(24h)
    wait(6s)
    expect outbox_files().is_empty()
    move_clock(24h)
    wait(6s)
    expect move_all_out().starts_with("To: Bob Shaw (417)\nNotice 3, which follows notice 1\n")
  })
}

test "a name is free for another number if its worker's cancellation has just been collected"
    with scenarios {
  at_the_office(() => {
    _ = start_with_crew_told([ann_out, bob_out], near_at_once)
    save_and_wait([ann_out])
    save_in_place([ann_out.replace("Ann Berg", "Bob Shaw")])
    expect move_all_out().contains("Cancelled: OUT")
    wait(11s)
    expect status_page() == all_told
  })
}

test "a copied row that's retyped a cell at a time tells only the newcomer" with scenarios {
  at_the_office(() => {
    _ = start_with_crew_told([ann_out, bob_out], at_once)
    for who in [bob_shaw, "Cat Dunn,522,+47 222"] {
      save_and_wait([ann_out, bob_out, flight(who, "2B")])
      expect outbox_files().is_empty() and is_held_for("Bob Shaw (522)", 4)
    }

    for who in ["Cat Dunn,633,+47 222", "Cat Dunn,633,+47 555"] {
      save_and_wait([ann_out, bob_out, flight(who, "2B")])
    }

    heading = "To: Cat Dunn (633)\nNotice 4\nSend to: +47 555\n"
    expect run_command("collect crew")
      == CommandResult { stdout: "{heading}\nNew: OUT\n  date: Sun 10 Jan 2027\n  seat: 2B\n\n" }
    wait(1s)
    expect status_page() == all_told
  })
}
