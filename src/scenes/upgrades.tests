// A folder that an earlier version wrote still opens, with all that it remembers.
import io
import json
import server/scenarios { CommandResult, main_host, run_command, start_command, wait, write_file }
import ../ledger { Ledger }
import ../main { at_the_office }
import ../roster { Roster }
import ./helpers/office {
  at_once, expect_no_news_from, is_held_for, move_all_out, outbox_files, post_and_stop,
  post_everything, save_and_wait, set_aside, start_watcher, status_page, waiting_text,
}
import ./helpers/printed { all_told, first_for_ann, first_for_bob, seat_4c, to_ann }
import ./helpers/rows { ann_out, bob_out, each_correction, flight, trip_home }

// A trip as the ledger had it when the two columns were details like any other.
fn old_trip(number: Str, address: Str, seat: Str) -> Text {
  details = [("seat", seat), ("send to", address), ("staff number", number)].map(
    ((column, value)) => `{"column":"` + column + `","value":"` + value + `"}`
  )
  `{"date":"2027-01-10","details":[` + details.join(",") + "]\}"
}

// The account of a worker who was told of OUT by that notice, and may have notice 3 waiting.
fn old_account(name: Str, notice: Int, told: Str, posted: Text? = none) -> Text {
  var fields = "\"name\":\"{name}\",\"told\":\{\"OUT\":{told}\},\"last_collected\":{notice}"
  if posted is some(now) {
    fields.add(",\"posted\":\{\"number\":3,\"to\":\"{name}\",\"follows\":{notice},")
    fields.add("\"changes\":\{\"OUT\":\{\"was\":{told},\"now\":{now}\}\}\}")
  }

  "\"{name.lower_ascii()}\":\{{fields}\}"
}

fn make_old_folder(accounts: [Text]) {
  main_host().run_function(() => {
    for folder in ["outbox", "collected"] {
      io.make_folders("crew/{folder}") catch e { panic("{e}") }
    }

    io.make_folders("crew/state/drafts") catch e { panic("{e}") }
  })

  ledger = "\{\"accounts\":\{{accounts.join(",")}\},\"last_number\":3\}"
  write_file("crew/state/ledger.json", ledger)
}

fn old_ann(posted: Text? = none) -> Text {
  old_account("Ann Berg", 1, old_trip("0417", "+47 111", "1A"), posted)
}

fn old_bob(name: Str = "Bob Shaw") -> Text {
  old_account(name, 2, old_trip("522", "+47 222", "2B"))
}

test "an office that already had both headings gets no notice from the upgrade" with scenarios {
  at_the_office(() => {
    make_old_folder([old_ann(), old_bob()])
    (from, to) = each(each_correction(), ("Ann", "Ann"))
    save_and_wait([ann_out.replace(from, to), bob_out])
    for _ in 0..2 {
      post_everything()
      expect outbox_files().is_empty() and status_page().starts_with(all_told)
    }
  })
}

test "a worker whose rows go during the upgrade is told at the address that they had"
    with scenarios {
  at_the_office(() => {
    make_old_folder([old_ann(), old_bob()])
    if each(false, true) {
      write_file("crew/roster.csv", "")
      post_everything()
    }

    save_and_wait([bob_out])
    post_everything()
    expect move_all_out().starts_with(
      "To: Ann Berg (417)\nNotice 4, which follows notice 1\nSend to: +47 111\n\nCancelled"
    )
  })
}

test "a worker whom an older version knew under two spellings keeps the one in the roster"
    with scenarios {
  at_the_office(() => {
    accounts = [old_bob(), old_bob("Bob Shore")]
    make_old_folder(each(copy accounts, accounts.reversed()))
    save_and_wait([bob_out])
    post_everything()
    expect status_page() == "Waiting in the outbox:\n  Bob Shore: OUT\n"
  })
}

test "an older version's waiting notice goes back at once with any real news, unless it was taken"
    with scenarios {
  at_the_office(() => {
    (seat, is_taken) = (each("1A", "4C"), each(false, true))
    make_old_folder([old_ann(old_trip("417", "+47 333", seat)), old_bob()])
    write_file("crew/outbox/00000003-ann-berg.txt", "To: Ann Berg\n")
    save_and_wait(["Ann Berg,417,+47 333,OUT,2027-01-10,{seat}", bob_out])
    expect run_command("collect crew") == CommandResult {}
    if is_taken { _ = move_all_out() }

    _ = start_command("watch crew --quiet 1h --near-wait 1h")
    wait(1s)
    if seat == "1A" or is_taken {
      expect outbox_files().is_empty() and status_page() == all_told
    } else {
      expect waiting_text()
        == "To: Ann Berg (417)\nNotice 4, which follows notice 1\nSend to: +47 333\n{seat_4c}"
    }
  })
}

test "collect works in an older version's folder, which has no state/unsent" with scenarios {
  at_the_office(() => {
    post_and_stop()
    set_aside("crew/state/unsent")
    if each(false, true) { post_everything() }
    expect run_command("collect crew")
      == CommandResult { stdout: "{first_for_ann}\n{first_for_bob}\n" }
  })
}

test "a reminder in an older version's folder has no number or address among its details"
    with scenarios {
  at_the_office(() => {
    make_old_folder([old_ann(old_trip("417", "+47 333", "4C")), old_bob()])
    is_waiting = each(false, true)
    if is_waiting {
      write_file("crew/outbox/00000003-ann-berg.txt", "To: Ann Berg\n")
    }

    save_and_wait([flight("Ann Berg,417,+47 444", "4C"), bob_out])
    trip = "Trip: OUT\n  date: Sun 10 Jan 2027\n  seat: {if is_waiting { "1A" } else { "4C" }}\n\n"
    expect run_command("remind crew 417").stdout == to_ann.replace("111", "444") + trip
  })
}

// The built program wrote these two, and between them they have every field that's saved. Ann Berg
// (417) has become Anne Berg (471) and has notice 5 waiting, Bob is held, and Cat has left.
const saved_ledger: [u8] = embed "saved_folder/ledger.json"
const saved_crew: [u8] = embed "saved_folder/crew.json"
const saved_roster: [u8] = embed "saved_folder/roster.csv"

test "the saved files are written just as they were read" {
  expect json.encode(json.decode_saved<Ledger>(saved_ledger)).bytes == saved_ledger
  expect json.encode(json.decode_saved<Roster>(saved_crew)).bytes == saved_crew
}

test "a folder from January 2027 keeps its notice, its corrections and those who have left"
    with scenarios {
  at_the_office(() => {
    make_old_folder([])
    write_file("crew/state/ledger.json", saved_ledger)
    write_file("crew/state/crew.json", saved_crew)
    write_file("crew/roster.csv", saved_roster)
    write_file("crew/outbox/00000005-anne-berg.txt", "To: Anne Berg (471)\n")
    _ = start_watcher(at_once)
    wait(1s)
    expect outbox_files() == ["00000005-anne-berg.txt"] and is_held_for("Bob Shaw (522)", 4)

    expect_no_news_from([ann_out, bob_out])
    save_and_wait([ann_out, bob_out, trip_home("Cat Dunn,,")])
    expect move_all_out().starts_with("To: Cat Dunn (633)\nNotice 6, which follows notice 4\n")
  })
}
