// These tests run the real main against a fake evidence server, on a simulated network and clock.
// So do those in end_to_end/, which has a file for each other subject, and all the shared helpers.
import server/scenarios { CommandResult, Peers, checkpoint, read_file, run_command, write_file }
import ./end_to_end/fake_server { Evidence }
import ./end_to_end/helpers { paths_called }
import ./end_to_end/samples {
  ana_file, expect_all_uploaded, upload_three, with_server, with_three_cards,
}

with scenarios
with Peers = Evidence()

test "highlights are moved and saved, and a second upload saves nothing" {
  with_server(() => {
    expect run_command("ana.json").exit_code == 0
    expect_all_uploaded()

    since = checkpoint()
    expect run_command("ana.json").exit_code == 0
    expect since.outgoing_calls("POST").is_empty()
  })
}

// ## Mistakes that stop the command from starting

test "a file with a mistake in it is refused before any call" {
  with_server(() => {
    write_file("ana.json", ana_file.replace(`"end": 10`, `"end": 99`))
    since = checkpoint()
    expect run_command("ana.json") == CommandResult {
      exit_code: 2,
      stderr: "can't read the highlights: the highlight h3 needs start < end <= 19\n",
    }

    expect run_command("nobody.json").exit_code == 2
    expect since.outgoing_calls("GET").is_empty()
  })
}

test "a wrong command line or setting is refused before any call" {
  with_server(() => {
    since = checkpoint()
    run = run_command(each("", "ana.json cy.json", "EVIDENCE_URL= ana.json"))
    expect run.exit_code == 2 and run.stdout.is_empty() and not run.stderr.is_empty()
    expect since.outgoing_calls("GET").is_empty()
  })
}

test "if an option is given twice, it's named, and nothing is sent or written" {
  (options, repeated) = each(
    ("--speech 1AC --speech 2AC", "--speech"),
    ("--speech=1AC --speech 1AC", "--speech"),
    ("--speech 1AC --answers a.txt --speech=1AC", "--speech"),
    ("--answers a.txt --answers b.txt", "--answers"),
    ("--answers=a.txt --speech 1AC --answers a.txt", "--answers"),
  )
  with_three_cards(() => {
    since = checkpoint()
    run = upload_three(options)
    expect run.exit_code == 2 and run.stdout.is_empty()
    expect run.stderr.contains("{repeated} was given twice")
    expect paths_called(since).is_empty()
    expect read_file("a.txt") is none and read_file("b.txt") is none
  })
}
