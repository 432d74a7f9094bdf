// Runs the real main on a simulated machine. Each other file in this folder tests one subject.
import server/scenarios { CommandResult, run_command }
import ../main
import ../sample { header }

// Each file is a name and its contents. The machine has no others.
pub fn run_with_files(arguments: Str, files: [(Str, [u8])]) -> CommandResult {
  var result = CommandResult {}
  scenarios.run(main.main, autostart: false, files: files, () => {
    result = run_command(arguments)
  })

  result
}

pub fn scan_file(rows: [Str]) -> Text { header + rows.map(row => "{row}\n").join("") }

// Runs on the manifest m.json and the scan file s.csv.
pub fn run_on_text(options: Str, listing: Str, scans: Str) -> CommandResult {
  run_with_files("{options} m.json s.csv", [("m.json", listing), ("s.csv", scans)])
}

// The same, where s.csv has the usual header and then these rows.
pub fn run(options: Str, listing: Str, rows: [Str]) -> CommandResult {
  run_on_text(options, listing, scan_file(rows))
}

pub fn refused(message: Str) -> CommandResult {
  CommandResult { exit_code: 2, stderr: "sealed-cases: {message}\n" }
}
