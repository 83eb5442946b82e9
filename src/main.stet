// upload-highlights FILE
//
// EVIDENCE_URL says where the team's server is, and EVIDENCE_TOKEN is the debater's token.
import cli
import io
import ./evidence { Server }
import ./offline
import ./report
import ./upload { Outcome }

// The server is only asked for cards, and to save highlights.
claim never uses network except [Server.card, Server.save]
claim never uses Server.save except [upload.upload_all]

// Uploads a debater's offline highlights to the server at EVIDENCE_URL, signed in by
// EVIDENCE_TOKEN.
data Options {
  file: cli.File,  // the cards as they were marked offline, in JSON
}

Options is cli.Cli { file as "FILE" }

const all_saved: u8 = 0
const needs_attention: u8 = 1
const could_not_start: u8 = 2
const upload_incomplete: u8 = 3

fn exit_code(outcome: Outcome) -> u8 {
  match outcome {
    :uploaded(receipt) => if receipt.set_aside.is_empty() { all_saved } else { needs_attention }
    :missing => needs_attention
    :failed(_) | :not_tried => upload_incomplete
  }
}

fn main() -> u8 {
  options = cli.read<Options>("upload-highlights") catch e { return cli.report(e) }
  markup = offline.parse(io.read(options.file.path())) catch e {
    return io.report(could_not_start, "can't read the highlights: {e}")
  }

  server = Server.from_settings() catch e { return io.report(could_not_start, "{e}") }

  outcomes = upload.upload_all(server, markup)
  io.write_stdout(report.write(markup, outcomes)) catch e {
    return io.report(upload_incomplete, "the report was lost, so upload again to see it: {e}")
  }

  outcomes.map(exit_code).max() else all_saved
}
