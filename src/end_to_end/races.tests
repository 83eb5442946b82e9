// Teammates who edit or upload the same cards during an upload.
import tasks
import server/scenarios { Peers, run_command, write_file }
import ./fake_server { Evidence, StoredCard, marked }
import ./samples { ana_file, expect_all_uploaded, with_server }

with scenarios
with Peers = Evidence()

test "after a teammate's edit gets in first, the highlights are moved again" {
  with_server(() => {
    Peers.race("seas", "seas, yes, seas will rise and cities flood fast.")
    expect run_command("ana.json").exit_code == 0
    expect_all_uploaded()
  })
}

test "an edit that makes a tie in another part of a split card is noticed" {
  with_server(() => {
    text = "In short, seas will rise, yes, and cities flood."
    Peers.store("seas", StoredCard { text, split_into: ["more"] })
    Peers.store("more", StoredCard { text: "Really." })
    Peers.race("more", "Really, and cities flood.")
    expect run_command("ana.json").exit_code == 1
    expect marked("seas", "ana") == ["seas will rise"] and marked("more", "ana").is_empty()
  })
}

test "a card that keeps changing is given up on, with nothing saved" {
  with_server(() => {
    for round in 0..5 {
      Peers.race("seas", "seas, {round} seas will rise and cities flood.")
    }

    run = run_command("ana.json")
    expect run.exit_code == 3
    expect run.stdout.ends_with("  seas: not uploaded, as teammates kept changing it\n")
    expect marked("seas", "ana").is_empty() and marked("crops", "ana") == ["Crops fail"]
  })
}

test "a save is still made on the fifth try" {
  with_server(() => {
    for round in 0..4 {
      Peers.race("seas", "seas, {round} seas will rise and cities flood.")
    }

    expect run_command("ana.json").exit_code == 0
    expect_all_uploaded()
  })
}

test "two debaters can upload the same cards at once, and one of them twice" {
  with_server(() => {
    write_file("cy.json", ana_file.replace("ana", "cy").replace(`"end": 24`, `"end": 19`))
    files = ["ana.json", "cy.json", "ana.json"]
    runs = simulate(only: [], () => tasks.map(files, file => run_command(file)))
    expect runs.all(run => run.exit_code == 0)
    expect_all_uploaded()
    expect marked("seas", "cy") == ["seas will", "cities flood"]
  })
}
